// What can come back over the link to a hub.

// The bytes that arrived, and why the rest didn't.
pub data Reply { bytes: List<u8>, cut_off: LinkError? = none }

// `unreachable` says why no connection was made.
pub type LinkError = unreachable(Text) | closed | timed_out | canceled | garbled

pub LinkError is Shown {
  fn text(self) -> Text {
    match self {
      :unreachable(why) => "the hub can't be reached: {why}"
      :closed => "the connection to the hub was closed"
      :timed_out => "the hub didn't answer in time"
      :canceled => "the wait for the hub was canceled"
      :garbled => "the hub's answer was garbled"
    }
  }
}
