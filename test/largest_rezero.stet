// Re-zeros as many rods as there can be, and then one rod that has nearly all of the largest round
// waiting. That turns each second waiting frame into an overload.

import tensiometer { Frame, Hub, Message, Reply, Rod, Rods, Watch }

const rod_count = 65_536
const size = 65_535

// Each rod gives a slack reading, and rod 0 another. The frame after that is `gap`.
const gap: u64 = 65_537

fn frame_at(sequence: u64) -> Frame {
  if sequence < rod_count { return Frame { rod: u16(sequence), sequence, counts: 3000 } }
  counts: i32 = if sequence <= gap { -3000 } else if sequence % 2 == 0 { 97_001 } else { 97_000 }
  Frame { rod: 0, sequence, counts }
}

// The first reply that begins at `gap` leaves that frame out, and the next is an outage.
type GappyHub { asked_at_gap: Size = 0 }

GappyHub is Hub {
  fn exchange(edit self, request: [u8], reply_size: Size) -> Hub.exchange {
    some(:ask_frames(asked, count)) = Message.decode(request) else panic("a watch asks for frames")
    if asked == gap { @asked_at_gap += 1 }
    if asked == gap and @asked_at_gap == 2 { return :timed_out }
    first = if asked == gap and @asked_at_gap == 1 { gap + 1 } else { asked }
    bytes = List.filled_by(count, i => frame_at(first + u64(i)).encode()).join([])
    if bytes.size != reply_size { panic("a watch reads what it asks for") }
    :ok(Reply { bytes })
  }

  fn hang_up(self) {}
}

fn main() {
  listed = List.filled_by(rod_count, i => Rod { id: u16(i), offset: 0, scale: 1, proof_load: 100 })
  var watch = Watch.new(Rods.new(listed), 0, warning_share: 80, calm_count: 2, silence_limit: 4)
  with Hub = GappyHub {} {
    _ = watch.next_round(size)
    _ = watch.next_round(1)
    for rod in listed {
      if watch.rezero(rod.id) != 3000 { panic("rod {rod.id} has the wrong offset") }
    }

    _ = watch.next_round(1)
    cut_off = watch.next_round(size)
    if watch.place() != gap or not cut_off.overloads.is_empty() { panic("the gap was passed") }
    if watch.rezero(0) != -3000 { panic("rod 0 has the wrong offset") }

    rest = watch.next_round(size)
    if rest.overloads.size != 32_768 or rest.overloads.any(each => each.tension != 100.001) {
      panic("the waiting overloads weren't all reported")
    }

    if rest.readings.size != 32_768 or rest.readings[1..].any(each => each.tension != 100) {
      panic("the waiting frames weren't all read with the new offset")
    }
  }
}
