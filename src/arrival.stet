// Finds the frames in a hub's reply, even if a lost or stray byte has shifted them.

must only panic explicitly

import ./frame { Frame, frame_size }
import ./link { LinkError, Reply }

// The frames that arrived, in order, and why the rest didn't. A damaged frame is none.
pub data Arrival { frames: List<Frame?>, cut_off: LinkError? }

// Whether `bytes` is nothing but undamaged frames, end to end.
spec fn is_unbroken(bytes: [u8]) -> Bool {
  bytes.size % frame_size == 0 and every slot in frame.decode_all(bytes) { slot is not none }
}

// The intact frame that begins at byte `at`. In an unbroken reply, the end of one frame and the
// start of the next aren't a third, even if they happen to look like one.
pub spec fn intact_at(bytes: [u8], at: Int) -> Frame? {
  if at < 0 or at > bytes.size - frame_size { return none }
  if at % frame_size != 0 and is_unbroken(bytes) { return none }
  Frame.decode(bytes[at..at + frame_size])
}

// Whether some intact frame isn't a whole number of frames from the start.
pub spec fn is_shifted(bytes: [u8]) -> Bool {
  any at in 0..bytes.size { at % frame_size != 0 and intact_at(bytes, at) is not none }
}

pub spec fn has_every_intact_frame(frames: [Frame?], bytes: [u8]) -> Bool {
  every at in 0..bytes.size {
    if intact_at(bytes, at) is some(sent) { frames.has(sent) }
  }
}

pub spec fn has_only_intact_frames(frames: [Frame?], bytes: [u8]) -> Bool {
  every slot in frames {
    if slot is not none {
      any at in 0..bytes.size { intact_at(bytes, at) == slot }
    }
  }
}

// A shifted reply always counts as cut off, since its size no longer says how many frames it has.
pub fn unpack(reply: Reply) -> Arrival {
  claim if is_shifted(reply.bytes) {
    result.cut_off == (reply.cut_off else LinkError.garbled)
  } else {
    result.cut_off == reply.cut_off and result.frames == frame.decode_all(reply.bytes)
  }

  // No frame is overlooked, and none is made up.
  claim has_every_intact_frame(result.frames, reply.bytes)
  claim has_only_intact_frames(result.frames, reply.bytes)

  frames = frame.decode_all(reply.bytes)
  is_sound = reply.bytes.size % frame_size == 0 and frames.all(slot => slot is not none)
  if is_sound or not has_shifted_frame(reply.bytes) {
    // Every intact frame is in its place, so it has already been decoded.
    prove every at in 0..reply.bytes.size {
      if intact_at(reply.bytes, at) is some(sent) {
        at % frame_size == 0 and frames[at / frame_size] == sent
      }
    }

    return Arrival { frames, cut_off: reply.cut_off }
  }

  Arrival { frames: search(reply.bytes), cut_off: reply.cut_off else LinkError.garbled }
}

fn has_shifted_frame(bytes: [u8]) -> Bool {
  proved require not is_unbroken(bytes)
  claim result == is_shifted(bytes)

  for at in 0..bytes.size {
    if at % frame_size != 0 and decode_at(bytes, at) is not none { return true }
  }

  false
}

// Each whole frame's worth of bytes that's between the intact frames counts as a damaged one.
fn search(bytes: [u8]) -> List<Frame?> {
  proved require not is_unbroken(bytes)
  claim has_every_intact_frame(result, bytes) and has_only_intact_frames(result, bytes)

  var frames = List<Frame?>(), end = 0

  // This doesn't skip past a frame that it finds. One that has lost its last byte can borrow it
  // from the next frame, which is still intact.
  for at in 0..bytes.size {
    found = decode_at(bytes, at) else continue
    if at > end { frames.grow_by((at - end) / frame_size, none) }
    frames.push(found)
    end = at + frame_size
  }

  frames.grow_by((bytes.size - end) / frame_size, none)
  frames
}

fn decode_at(bytes: [u8], at: Size) -> Frame? {
  claim if not is_unbroken(bytes) { result == intact_at(bytes, at) }

  if at > bytes.size - frame_size { return none }
  Frame.decode(bytes[at..at + frame_size])
}
