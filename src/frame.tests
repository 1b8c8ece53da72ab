import codec
import crc

// These bytes were worked out with Python's struct and zlib.
test "a frame has the documented layout" {
  frame = Frame { rod: 258, sequence: 1000, counts: -2 }
  expect codec.hex(frame.encode()) == "4c46010200000000000003e8fffffffe47397b10"
  expect Frame.decode(frame.encode()) == frame
}

test "a frame that's too short or too long is refused" (frame: Frame) {
  bytes = frame.encode()
  for size in 0..frame_size { expect Frame.decode(bytes[..size]) is none }
  expect Frame.decode(concat([bytes, "\0"])) is none
}

test "any other marker is refused, even with a good checksum" {
  fields = Frame { rod: 258, sequence: 1000, counts: -2 }.encode()[2..16]
  for number in 0..=0xffff {
    var bytes = concat([u16(number).be_bytes(), fields])
    bytes.put_be32(crc.crc32(0, bytes))
    expect (Frame.decode(bytes) is not none) == bytes.starts_with("LF")
  }
}

test "a frame of zeros is refused" { expect Frame.decode(List.filled(frame_size, u8(0))) is none }

test "any two flipped bits are caught" {
  intact = Frame { rod: 7, sequence: 41, counts: 90_000 }.encode()
  for first in 0..frame_size * 8 {
    for second in 0..first {
      var bytes = copy intact
      for bit in [first, second] { bytes[bit / 8] ^= u8(1) << (bit % 8) }
      expect Frame.decode(bytes) is none
    }
  }
}

test later_by {
  7, 5                         => 2
  5, 7                         => -2
  1, u64.max_value()           => 2
  u64.max_value(), 1           => -2
  9_223_372_036_854_775_807, 0 => Int.max_value()
  9_223_372_036_854_775_808, 0 => Int.min_value()
}
