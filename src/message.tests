import codec

// The bytes in these tests were worked out with Python's struct and zlib.
test "each message has the documented layout" {
  expect codec.hex(Message.ask_frames(1000, 8).encode()) == "4c52000800000000000003e8504ac36a"
  expect codec.hex(Message.ask_position.encode()) == "4c5100000000000000000000f78c3efa"
  expect codec.hex(Message.position(1000).encode()) == "4c50000000000000000003e8b3fed8b3"
}

test "an unknown marker is refused, even with a good checksum" {
  bytes = codec.from_hex("4c58000000000000000003e8093d39f6") else panic("that's hex")
  expect Message.decode(bytes) is none
}

test "a message with a flipped bit, a missing byte or an extra one is refused" (message: Message) {
  intact = message.encode()
  expect Message.decode(intact) == message
  expect Message.decode(intact[1..]) is none
  expect Message.decode(concat([intact, "\0"])) is none
  for bit in 0..message_size * 8 {
    var bytes = copy intact
    bytes[bit / 8] ^= u8(1) << (bit % 8)
    expect Message.decode(bytes) is none
  }
}
