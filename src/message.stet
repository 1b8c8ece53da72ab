// What a client and a hub say to each other, apart from frames. README.md has the layout.

must only panic explicitly

import crc

pub const message_size = 16

const ask_frames_marker: u16 = 0x4c52    // "LR"
const ask_position_marker: u16 = 0x4c51  // "LQ"
const position_marker: u16 = 0x4c50      // "LP"
const checksum_at = 12

// A hub answers `ask_frames` with frames. It answers `ask_position` with `position`, which has the
// sequence number that its next sample will get.
pub type Message = ask_frames(first: u64, count: u16) | ask_position | position(u64)

pub fn Message.encode(self) -> List<u8> {
  (marker, count, sequence) = match self {
    :ask_frames(first, count) => (ask_frames_marker, count, first)
    :ask_position => (ask_position_marker, u16(0), u64(0))
    :position(next) => (position_marker, u16(0), next)
  }

  var bytes = List<u8>()
  bytes.put_be16(marker)
  bytes.put_be16(count)
  bytes.put_be64(sequence)
  bytes.put_be32(crc.crc32(0, bytes))
  bytes
}

// Returns none unless `bytes` is exactly one undamaged message.
pub fn Message.decode(bytes: [u8]) -> Message? {
  if bytes.size != message_size { return none }
  if bytes.be32(checksum_at) != crc.crc32(0, bytes[..checksum_at]) { return none }

  count = try bytes.be16(2)
  sequence = try bytes.be64(4)
  match try bytes.be16(0) {
    message.ask_frames_marker => :ask_frames(sequence, count)
    message.ask_position_marker => :ask_position
    message.position_marker => :position(sequence)
    else => none
  }
}

pub proof fn decoding_undoes_encoding(message: Message) {
  claim Message.decode(message.encode()) == message
}

// Changing any one byte of a position never makes a client start at some other frame.
pub proof fn a_damaged_byte_is_caught(intact: [u8], damaged: [u8], at: Int, byte: u8) {
  require 0 <= at < intact.size, byte != intact[at], damaged == intact.with_item_at(at, byte)
  claim Message.decode(intact) is none or Message.decode(damaged) is none

  if intact.size == message_size and at < checksum_at {
    crc.crc32_shows_change(0, intact[..checksum_at], at, byte)
  }
}
