fn sample(sequence: u64) -> Frame { Frame { rod: 1, sequence, counts: 90_000 } }

fn encoded(sequence: u64) -> List<u8> { sample(sequence).encode() }

fn frames_in(parts: [List<u8>]) -> List<Frame?> { unpack(Reply { bytes: parts.join([]) }).frames }

fn noise(size: Size) -> List<u8> { List.filled(size, u8('x')) }

test "a stray byte inside a frame damages only that frame" {
  var middle = encoded(1)
  middle.insert(each(1..frame_size), 'x')
  expect frames_in([encoded(0), middle, encoded(2)]) == [sample(0), none, sample(2)]
}

test "a lost byte loses only its own frame" {
  var middle = encoded(1)
  middle.remove(each(0..frame_size))
  expect frames_in([encoded(0), middle, encoded(2)]) == [sample(0), sample(2)]
}

test "noise counts as one damaged frame for each frame that would fit in it" {
  size = each(0..=61)
  damaged = List<Frame?>.filled(size / 20, none)
  expect frames_in([noise(size), encoded(0), noise(size), encoded(1), noise(size)])
    == damaged + [sample(0)] + damaged + [sample(1)] + damaged
}

test "a shifted reply is garbled, unless the link gave its own reason" {
  bytes = noise(1) + encoded(0)
  expect unpack(Reply { bytes }).cut_off == :garbled
  expect unpack(Reply { bytes, cut_off: :closed }).cut_off == :closed
}

test "a frame is found even if the one before has borrowed its first byte" {
  short = Frame { rod: 1, sequence: 0, counts: 207 }
  expect short.encode().ends_with("L")
  expect frames_in([copy short.encode()[..19], encoded(1)]) == [short, sample(1)]
}

test "two sound frames aren't taken for three" {
  // These numbers were solved for, so that bytes 12 to 31 have a marker and a good checksum.
  first = Frame { rod: 1, sequence: 0, counts: 1_279_679_645 }
  second = Frame { rod: 23_189, sequence: 1, counts: 0 }
  bytes = first.encode() + second.encode()
  expect Frame.decode(bytes[12..32]) is not none
  expect unpack(Reply { bytes }) == Arrival { frames: [first, second], cut_off: none }
}

type NoiseSize = Int where 1 <= it <= 45
type PartSize = Int where 1 <= it <= 15
type Piece = intact | bad_checksum | start_of_frame(PartSize) | noise(NoiseSize)

// Works out what should be found from what was sent, without decoding anything.
fn expect_found_as_sent(pieces: [Piece]) {
  var parts = List<List<u8>>(), expected = List<Frame?>(), unreadable = 0
  for i, piece in pieces {
    var bytes = encoded(u64(i))
    match piece {
      :intact => {}
      :bad_checksum => bytes[16] ^= 1
      :start_of_frame(size) => bytes.truncate(size)
      :noise(size) => bytes = noise(size)
    }

    if piece == :intact {
      expected.push(sample(u64(i)))
      unreadable = 0
    } else {
      for _ in bytes {
        unreadable += 1
        if unreadable % 20 == 0 { expected.push(none) }
      }
    }

    parts.push(bytes)
  }

  expect frames_in(parts) == expected
}

test "whatever lies between them, intact frames are found once and in order" (pieces: List<Piece>) {
  expect_found_as_sent(pieces)
}

test "a long reply is searched to its end" {
  pattern: List<Piece> = [:noise(1), :intact, :bad_checksum, :intact, :start_of_frame(8), :intact]
  expect_found_as_sent(List.filled(500, pattern).join([]))
}
