// A link that spoils replies. It stands between the code under test and the Hub that's in force
// around it, as in `with Hub = Link { greeting: 61 } { watch.next_round(4) }`.

import tensiometer { Frame, Hub, LinkError, Reply, frame_size }

// Which frames a link spoils, every time that it carries them.
pub type Target =
  | numbered(List<u64>)
  | every_hundredth  // frames 99, 199 and so on
  | every_twentieth_of_reply
  | last_of_several

pub type Spoil = bad_marker | bad_checksum | swallowed | lost_byte(at: Size)

// With these defaults, it spoils nothing.
pub data Link {
  target: Target = :numbered([]),
  spoil: Spoil = :bad_marker,
  stray_bytes: Size = 0,  // before each reply
  greeting: Size = 0,  // stray bytes at the start of each connection
  most_bytes: Size? = none,  // of each reply
  ending: LinkError = :timed_out,  // of a reply that's short
  scripted: List<Reply> = [],  // what's sent in place of the first replies
  outages: List<LinkError?> = [],  // a cycle of which requests fail before any byte comes
  deadline: Size? = none,  // how many frames' worth may come in a round before it's canceled
  is_connected: Bool = false,
  received: Size = 0,         // bytes, in this round
  requests: List<Size> = [],  // how many frames each of this round's was for
}

pub fn Link.begin_round(edit self) {
  @received = 0
  @requests.clear()
}

pub Link is Hub {
  fn exchange(edit self, request: [u8], reply_size: Size) -> Hub.exchange {
    @requests.push(reply_size / frame_size)
    if @next_outage() is some(cause) { return :ok(Reply { bytes: [], cut_off: cause }) }

    var reply = if @scripted.is_empty() { @carry(request, reply_size) } else { @scripted.remove(0) }
    reply.bytes.truncate(min(reply_size, @most_bytes else reply_size))
    if reply.bytes.size == reply_size { reply.cut_off = none }
    if @deadline is some(frames) and @received + reply.bytes.size > frames * frame_size {
      reply.bytes.truncate(frames * frame_size - @received)
      reply.cut_off = :canceled
    }

    @received += reply.bytes.size
    :ok(reply)
  }

  fn hang_up(edit self) { @is_connected = false }
}

fn Link.next_outage(edit self) -> LinkError? {
  if @outages.is_empty() { return none }
  outage = @outages.remove(0)
  @outages.push(outage)
  outage
}

fn Link.carry(edit self, request: [u8], reply_size: Size) -> Reply {
  :ok(reply) = Hub.exchange(request, reply_size) else panic("the hub answers")
  var bytes = List.filled(@stray_bytes + if @is_connected { 0 } else { @greeting }, u8('x'))
  @is_connected = true

  frames = reply.bytes.chunks(frame_size).list()
  for at, frame in frames {
    bytes.extend(if @target.has(frame, at, frames.size) { @spoil.apply(frame) } else { copy frame })
  }

  Reply { bytes, cut_off: @ending }
}

// `frame` is at index `at`, in a reply of `count` frames.
fn Target.has(self, frame: [u8], at: Size, count: Size) -> Bool {
  match self {
    :numbered(sequences) => Frame.decode(frame) is some(sent) and sequences.has(sent.sequence)
    :every_hundredth => Frame.decode(frame) is some(sent) and sent.sequence % 100 == 99
    :every_twentieth_of_reply => at % 20 == 19
    :last_of_several => count > 1 and at == count - 1
  }
}

fn Spoil.apply(self, frame: [u8]) -> List<u8> {
  var bytes = copy frame
  match self {
    :bad_marker => bytes[0] ^= 1
    :bad_checksum => bytes[frame_size - 1] ^= 1
    :swallowed => bytes.clear()
    :lost_byte(at) => _ = bytes.remove(at)
  }

  bytes
}
