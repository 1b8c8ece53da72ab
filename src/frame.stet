// The frames that a hub sends. README.md has their layout.

must only panic explicitly

import crc

pub const frame_size = 20

const marker: u16 = 0x4c46  // "LF"
const checksum_at = 16

// One sample from one rod's strain gauge.
pub data Frame { rod: u16, sequence: u64, counts: i32 }

// How many frames `sequence` is later than `other`, which is negative if it's earlier. Sequence
// numbers wrap, so this goes by the shorter way around.
pub fn later_by(sequence: u64, other: u64) -> Int { Int.wrap(sequence -% other) }

// Whether `bytes` is `frame` as README.md lays it out. This shares no constant with the code.
spec fn is_laid_out(bytes: [u8], frame: Frame) -> Bool {
  bytes.size == 20
    and bytes[0] == 'L'
    and bytes[1] == 'F'
    and bytes.be16(2) == frame.rod
    and bytes.be64(4) == frame.sequence
    and bytes.be32(12) == u32.wrap(frame.counts)
    and bytes.be32(16) == crc.crc32(0, bytes[..16])
}

pub fn Frame.encode(self) -> List<u8> {
  claim result.size == frame_size
  claim is_laid_out(result, self)

  var bytes = List<u8>()
  bytes.put_be16(marker)
  bytes.put_be16(@rod)
  bytes.put_be64(@sequence)
  bytes.put_be32(u32.wrap(@counts))
  bytes.put_be32(crc.crc32(0, bytes))
  bytes
}

// Returns none unless `bytes` is exactly one undamaged frame.
pub fn Frame.decode(bytes: [u8]) -> Frame? {
  claim every frame: Frame { (result == frame) == is_laid_out(bytes, frame) }

  if bytes.size != frame_size or bytes.be16(0) != marker { return none }
  if bytes.be32(checksum_at) != crc.crc32(0, bytes[..checksum_at]) { return none }
  Frame {
    rod: try bytes.be16(2),
    sequence: try bytes.be64(4),
    counts: i32.wrap(try bytes.be32(12)),
  }
}

// Decodes frames that are laid end to end. An unfinished one at the end is left out.
pub fn decode_all(bytes: [u8]) -> List<Frame?> {
  claim result.size == bytes.size / frame_size
  claim every i, slot in result {
    slot == Frame.decode(bytes[i * frame_size..(i + 1) * frame_size])
  }

  List.filled_by(
    bytes.size / frame_size,
    i => Frame.decode(bytes[i * frame_size..(i + 1) * frame_size]),
  )
}

pub proof fn decoding_undoes_encoding(frame: Frame) { claim Frame.decode(frame.encode()) == frame }

// Changing any one byte of a frame never gives another frame.
pub proof fn a_damaged_byte_is_caught(intact: [u8], damaged: [u8], at: Int, byte: u8) {
  require 0 <= at < intact.size, byte != intact[at], damaged == intact.with_item_at(at, byte)
  claim Frame.decode(intact) is none or Frame.decode(damaged) is none

  if intact.size == frame_size and at < checksum_at {
    crc.crc32_shows_change(0, intact[..checksum_at], at, byte)
  }
}
