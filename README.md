# tensiometer
A Stet package that reads the tension in container lashing rods from a gauge hub. It decodes the hub's frames, converts their counts with each rod's calibration, and hands back whole batches. A batch with a gap, a damaged frame or a reading above a rod's proof load is rejected, with every reason. A watch builds on that: it retries for you, gets past overloads and lost frames, and warns before a rod is overloaded.

## Try the demo
demo/ has a small dashboard and a simulated hub, on a ship that rolls into a warning and then an overload within ten seconds. The dashboard uses a watch, and shows each rod's level and silence, and any lost frames.

    stet build demo/simulator.stet -o tmp/simulator
    stet build demo/dashboard.stet -o tmp/dashboard
    tmp/simulator --stop-after 30s &
    sleep 1
    tmp/dashboard --hub 127.0.0.1:7411 --from 0

## Use it
Add the package with `stet add DIR ship/tensiometer`, and put `may use network, tasks` below its entry in package.stet. It can reach only the hub that you give it. This program also needs `may connect to 127.0.0.1:7411` in its own limits, and works with the simulator.

```stet
import grants
import tasks
import tls
import ship/tensiometer { Client, Hub, Problem, Rod, Rods, TcpHub, Watch }

// The scale is in newtons a count, and the proof load is in kilonewtons.
const lashings: List<Rod> = [
  Rod { id: 1, offset: 1200, scale: 2.5, proof_load: 375 },
  Rod { id: 2, offset: -340, scale: 2.48, proof_load: 375 },
  Rod { id: 3, offset: 75, scale: 1.25, proof_load: 245 },
  Rod { id: 4, offset: 0, scale: 1.262, proof_load: 245 },
]

fn keep_watch(start: u64) {
  rods = Rods.new(lashings)
  var watch = Watch.new(rods, start, warning_share: 80, calm_count: 8, silence_limit: 12)
  loop {
    round = watch.next_round(4)
    for reading in round.overloads { Console.print("{Problem.overload(reading)}") }
    for frame in round.uncalibrated { Console.print("{frame}") }
    for stretch in round.lost { Console.print("{stretch}") }
    for change in round.changes { Console.print("{change}") }
    for status in watch.board() {
      if status.is_silent { Console.print("rod {status.rod} is silent") }
    }

    if round.stopped is some(why) {
      Console.print("{why}")
      if tasks.sleep(1s) is not :woke { return }
    }
  }
}

fn main() {
  peer = grants.local_peer("127.0.0.1", 7411) else panic("that's a local address")
  with Tls = tls.Off {}, Hub = TcpHub.new(peer) { keep_watch(tensiometer.live_sequence()) }
}
```

For a hub on another machine, use `grants.peer` (and drop `tls.Off`), or `grants.peer_plaintext` if it has no TLS. A `TcpHub` waits 10 seconds for each frame, unless you pass another `patience`. Give each task its own.

A reading has its `rod`, `sequence`, `counts`, `proof_load` and `tension` in kilonewtons, and `newtons()`. Tension is `(counts - offset) × scale`, rounded up to a whole newton. A reading exactly at the proof load is accepted.

### Rounds
A watch's `place()` is its first unsettled frame. `next_round(size)` settles the next 1 to 65,535 frames, and gives a `Round`, whose lists are each in frame order:

| Field | What it has |
|-|-|
| `readings` | Each frame that arrived intact, from a listed rod and within its proof load. It may have come in any reply, even one that was cut off, or in an earlier round. |
| `overloads` | Each overload that first arrived in this round, or that a re-zero has made one since the last, even if its frame is out of place or not yet settled. It's given again only if the hub's numbering goes back. |
| `uncalibrated` | The `rod` and `sequence` of each frame from a rod that isn't listed. |
| `lost` | Each stretch, from `first` to `last`, that never arrived intact, though at least three replies had a later frame intact. **Any of those frames could have been an overload.** A round goes past its last frame to finish a stretch that the hub left out. |
| `changes` | Each change of level: its `rod`, the new `level`, and the `sequence` of the frame that caused it. |
| `stopped` | Why the round ended early, or none. It keeps what it has settled, so always show its lists. |

| `stopped` | Meaning |
|-|-|
| `:cut_off(place, cause)` | The hub was unreachable, slow or hung up, its replies had no intact frame, or your task was canceled. That loses nothing, so wait and run another round. |
| `:went_back(place, found)` | The hub answered only with earlier frames. A watch never goes back, so **it settles nothing until the hub catches up**. To follow the hub, start a new watch at `found`, as the demo does. That one won't know which rods were overloaded. |

A round reports only when it ends, so a smaller one warns sooner. **Without a deadline, an overload that has arrived waits for its round's retries, and each can take the whole `patience`.** To warn and redraw on time, give it a deadline, as in `tasks.limit_waits(1s, () => watch.next_round(200))`. It then stops at once, and says that it was canceled. What had arrived counts as it would in any other reply: that round reports its overloads, and the next settles its frames.

A real hub keeps only its latest frames, and goes on sampling while it's being asked. On a sound link, a watch loses only the frames that were gone when it first asked, or when an outage ended, whatever the rods read. That holds while **the hub keeps at least ten rounds' worth of frames, and takes at most a quarter of a round's worth between requests**. So rounds of 100 suit a hub that keeps 1,000 frames, and takes up to 25 samples between requests, counting the time that your program spends between rounds. Beyond that limit, use larger rounds. Otherwise the watch still accepts what arrives, but may lose the frames in between.

**On a link that damages frames, a watch can fall behind its hub and lose sound ones, even within that limit.**

### What a watch gets past
With rounds of any size, a watch gets past each of these, if the hub has a later frame and any deadline leaves time for it:
- 15 frames in a row that the link swallows. That looks like an outage at first, so a few rounds may stop.
- 300 stray bytes at the start of each connection, such as a gateway's greeting, which cost no frame. `live_sequence()` doesn't get past a greeting, and fails as garbled, so choose the watch's first frame some other way.
- 100 damaged frames in a row, or half a round's worth if that's more.

Beyond those limits it may keep stopping, with a reason. To get a later frame, it may ask for frames past the end of its round, and waiting for those delays alarms. So a round's first request is for at most 16 frames, or the round's size if that's more. If a run of damaged frames is too long for that, a deadline has to leave time for two requests: one of up to 25 frames, and one for the run and the frame after it.

### The board
`board()` lists the rods by id, without asking the hub. Each has its `rod`, `level`, `latest` settled reading and `peak` tension, which count overloads and are none at first. `is_silent` is true while at least `silence_limit` frames have been settled since its latest reading, or since the start.

| Level | When |
|-|-|
| `:unseen` | Until the rod's first reading. |
| `:normal` | When no other level applies. |
| `:warning` | From a reading at or above `warning_share` percent (1 to 100) of the proof load, or far below zero, until `calm_count` readings in a row are neither. A lost frame restarts every rod's count. |
| `:overloaded` | Once an overload is reported, for the life of the watch. |

A watch can't tell a broken gauge from a sound one. So **a reading that's more than half of its proof load below zero acts on its rod's level like one at the warning share**. It's still accepted, by watches and clients, and is still the rod's latest reading.

### Re-zero a slack rod
A gauge drifts, so a slack rod comes to read a little above or below zero. Slacken the rod, run rounds until the board shows a reading that was taken since, and call `rezero(id)`. The counts of that latest reading become the rod's offset, which is returned for you to save. It doesn't ask the hub.

```stet
fn zero_gauge(edit watch: Watch, id: u16) -> Text {
  offset = watch.rezero(id) catch refusal { return "{refusal}" }
  "rod {id} now has offset {offset}"
}
```

**A rod that's re-zeroed under a light load reads that much too low from then on,** so its warnings and overloads come that much late. A watch can't tell a light load from drift, so check that the rod really is slack. The limit of a tenth, below, goes by the list that the watch was given, so a new watch with a saved offset allows another tenth from there.

The place and the board stay as they are. Each of the rod's frames that's settled afterward is read with the new offset, even one that had already arrived. If that makes one an overload, the next round reports it. If it brings a reported overload within the proof load, that frame is accepted, but the peak stands and the rod stays overloaded.

A refusal changes nothing. It's a `RezeroRefusal`, which prints as a sentence, and is the first of these that applies:

| Refusal | Meaning |
|-|-|
| `:not_listed(rod)` | The watch has no such rod. |
| `:no_reading(rod)` | The rod has no latest reading. |
| `:not_slack(rod, tension)` | By the calibration that it was listed with, the rod reads more than a tenth of its proof load above or below zero, before or after rounding. Exactly a tenth is allowed. |
| `:unwatchable(rod)` | With that offset, even the largest count wouldn't be above the proof load, so the rod could never show an overload. |

### When a list of rods is refused
`Rods.new` fails at the first rod in the list that has something wrong. A rod with both faults is refused as a repeat.

| Failure | Meaning |
|-|-|
| `DuplicateRod { id }` | An earlier rod has the same id. |
| `UnwatchableRod { id, highest_tension, proof_load }` | Even the largest count, 2,147,483,647, isn't above the rod's proof load, so it could never show an overload. |

**This catches only some slips, and doesn't show that a calibration is right.** For a 245 kN rod with a scale of 0.05, it catches a scale typed in kilonewtons, or a proof load typed in newtons. With a scale of 2.5, both slips get through, and the rod then looks healthy at far above its proof load. So check each rod's figures against its certificate.

### Read batches yourself
A `Client` reads batches of 1 to 65,535 readings, and leaves the retries to you. Make one with `Client.new(rods, start)`.

```stet
fn next_report(edit client: Client) -> Text {
  batch = client.next_batch(2) catch rejection { return "{rejection}" }
  batch.readings.map(reading => "rod {reading.rod}: {reading.tension} kN").join(", ")
}
```

### When a batch is rejected
Always show the rejection, since **that's where overloads are reported**. It comes only when the batch ends, so a smaller batch warns sooner. It prints as a sentence, `overloads()` gives those readings, and `problems` lists all that was wrong:

| Problem | Meaning |
|-|-|
| `:overload(reading)` | The reading is above its rod's proof load. |
| `:out_of_sequence(expected, found)` | Frames are missing, or the sequence went back. |
| `:damaged(sequence)` | The frame's checksum or marker is wrong. |
| `:unknown_rod(rod, sequence)` | The client has no calibration for the rod. |
| `:cut_off(sequence, cause)` | The hub was unreachable, slow or hung up, lost or stray bytes shifted its frames, or your task was canceled. |

The client stays where it was, so the next call asks for the same frames, and reconnects if it has to. `is_worth_retrying()` says whether that could help. It's true even when your task was canceled, so wait between tries, and stop if that wait is canceled.

**A client never gets past an overload,** or a frame that's lost for good. To go on, start a new run with `Client.new(rods, rejection.resume_at)`. Retry first if that's advised, since the new run skips the frames that were damaged or missing, and any of those could be an overload. A watch does both for you.

### Test with the fake hub
A test that says `with tensiometer` gets a fake hub, whose samples are numbered from 0. This one tests `next_report`:

```stet
test "the dashboard says why a batch was rejected" with tensiometer {
  Hub.measure(lashings[0], 120)
  Hub.measure(lashings[2], 80)
  Hub.corrupt_checksum(1)
  var client = Client.new(Rods.new(lashings), start: 0)
  expect next_report(edit client) == "batch rejected: frame 1 is damaged"
  expect next_report(edit client) == "rod 1: 120.000 kN, rod 3: 80.000 kN"
}
```

| Call | What the fake does |
|-|-|
| `Hub.measure(rod, kilonewtons)` | Takes a sample of that tension, or the nearest count below it. |
| `Hub.sample(rod_id, counts)` | Takes a sample of raw counts. |
| `Hub.report_overload(rod)` | Takes a sample just above the proof load. |
| `Hub.drop_frame(sequence, times: 1)` | Leaves that frame out, that many times. |
| `Hub.corrupt_checksum(sequence, times: 1)` | Sends that frame with a bad checksum, that many times. |

It takes samples for any rod, even one that `Rods.new` would refuse. It times out at once when it runs out of samples, and panics if the rod's gauge has no such count. A watch loses a spoiled frame only once the fake has a later sample. To start at another number, write `with Hub = tensiometer.FakeHub.new(first: 500)`.

## The protocol
It runs over TCP. Numbers are big-endian, and each record ends with the CRC-32 of its earlier bytes.

| Record | From | Bytes |
|-|-|-|
| Frame | hub | `LF`, rod (u16), sequence (u64), counts (i32), CRC |
| Ask for frames | client | `LR`, count (u16), first sequence (u64), CRC |
| Ask for the position | client | `LQ`, ten zero bytes, CRC |
| Position | hub | `LP`, two zero bytes, the next sample's sequence (u64), CRC |

Asked for frames, a hub streams that many from the first one on, and waits for any that it has yet to sample. If it doesn't have the first one, it starts with the next that it has, or else with its oldest. It numbers all of its rods' samples in one sequence, in which 0 follows the largest u64.

**A hub has to keep its numbering when it restarts,** since nothing in a frame shows a restart. If it starts again from 0, and has reached a client's place by the time that client asks or retries, the client carries on as if nothing had happened, and so does a watch. It never sees the new frames before that place, or the old ones that it had yet to read, so any overloads among them are missed.

## What's proved
These hold for whatever bytes a `Hub` returns.
- An accepted batch has as many readings as were asked for, with no gaps, and begins where the client's last accepted batch ended. A rejection leaves the client as it was.
- No accepted reading is above its rod's proof load, even before rounding. Each reading is what its frame's bytes said, converted with that rod's calibration.
- A batch is accepted exactly when all of its frames arrive end to end, undamaged, in sequence, from known rods and within their proof loads.
- A rejection names every overload whose frame is intact in the reply, even after a lost or stray byte, and whatever else went wrong. A reply is only as long as was asked for, so a frame that stray bytes push past its end isn't named until a retry brings it whole.
- Each overload that's named is an intact frame from the reply, and is above its rod's proof load. `overloads()` gives just those, in order.
- A rejection gives at least one reason. Its `problems` are all that was wrong with the frames that were found, in order, and nothing else, and `resume_at` follows the last of those frames.
- When the hub gives a reply, `is_worth_retrying()` is true exactly when it was cut off or shifted, or had a frame that was damaged or out of sequence. It's always true when there's no reply.
- A client makes one request for each batch, for just that batch's frames, and hangs up exactly when a retry is advised. `live_sequence()` returns the position that the hub sent, and otherwise hangs up and fails.
- A frame is encoded as the table above says, and is decoded only if its size, marker and checksum are right.
- Decoding an encoded frame gives back the same rod, sequence and counts, and the same goes for the other records. A record with any one byte changed is refused.
- A larger count never converts to a smaller tension, and a tension is the exact one rounded up to a whole newton.
- `Rods.new` keeps each rod as it was given, and fails exactly when an id is repeated or a rod's largest count isn't above its proof load. The failure is for the first such rod, and has that rod's figures. It's a `DuplicateRod` exactly when that rod is a repeat.
- Every rod that a client watches can be overloaded: an intact frame with its largest count rejects the batch, and is named as an overload.

For a watch:
- A round never goes on asking for ever, and says that it stopped exactly when it settled fewer frames than were asked for. **That a watch gets past a bad frame is only tested.**
- A round settles every frame from the old place to the new one, once each. Its `readings` are the accepted ones, in order, and none is above its proof load. Listing the lost and uncalibrated ones is only tested.
- Every overload that's intact in a reply is reported by that round, unless it was reported before. Its rod is then overloaded, and stays so.
- A frame that arrives intact is never lost, unless it was already settled. If it's from a listed rod and within its proof load, it's accepted by that round or waits for a later one, though a re-zero can make it an overload.
- Each request in a round is for at least a quarter of the round, until a reply is garbled, or has a damaged frame or a gap inside it. That this keeps up with a hub within the limit is only tested.
- A round's first request is for at most 16 frames, or the round's size if that's more.
- A watch gives up a frame only after three replies lacked it and had a later frame intact. Such a reply counts against the frame at the place however it ended, even by a cancel.
- The board has the warning share, calm count and silence limit that the watch was given, and no round changes them.
- Each reading that the board takes in sets its rod's level, latest reading and peak as described above, gives a change exactly when the level changes, and touches no other rod. A rod whose latest reading is at or above the warning share, or more than half of its proof load below zero, is in warning or overloaded.
- The board lists each rod by id, and calls one silent once its count of frames reaches the limit. That a watch gives the board every reading and loss in order, and the right count of frames, is only tested.

For a re-zero:
- It's refused exactly when the table above says, with that reason, and then changes nothing at all.
- Otherwise it returns the counts of the rod's latest reading, which become its offset and read exactly 0 kN. It doesn't ask the hub, or change the place, the board or another rod's calibration.
- However often a watch re-zeroes a rod, its zero stays within a tenth of its proof load of the one that this watch was given, even before rounding. Its scale and proof load stay as listed, it can still be overloaded, and no round changes its offset.
- Each of the rod's frames that has arrived and is waiting to be settled is read again with the new offset. Other rods' waiting readings stay as they are. One that's then above the proof load isn't accepted, and the next round reports it, unless it was reported before.

Three things that those rules for a watch and a re-zero rely on are only tested:
- That a reading is handed over unchanged. It's proved to match its frame when it's taken from a reply, and when a re-zero reads it again.
- That no overload is reported twice, or falsely.
- That after a re-zero, a watch still knows which waiting frames were "reported before". A slip there could leave an overload unreported after a second re-zero.

In these, "intact" means that 20 bytes have the marker and a good checksum, unless they straddle two frames of a reply that's nothing but good frames. A checksum catches accidents, and not forgery, and about one random change in four billion gets past it. The proofs rely on Stet's standard library, including its CRC-32.

## What's only tested
- The rest of a watch, against a plain model on generated voyages and faulty links, with and without re-zeros: that an overload or an outage costs no sound reading, that a frame that the hub always drops or damages is lost, the order of a round's lists, and the reasons for a stop. Cancellation and the longest stretches have tests of their own, and the largest round is run over a real socket.
- That a watch gets past swallowed, short and damaged frames and greetings, and loses no other frame, with generated round sizes and deadlines, up to the limits above. The largest round meets those limits over a real socket.
- A watch on generated hubs that keep only their latest frames, with outages: that within the limit it loses only frames that were gone, and that what the rods read never changes what's lost.
- In a reply that a lost or stray byte has shifted: that the intact frames are listed once and in order, and how many damaged frames the other bytes count as. Its `resume_at` depends on both.
- The byte layout of the records other than frames. A frame with any two bits flipped is tested on one sample.
- The wording of a refused list of rods, a refused re-zero and a rejection, including that it prints every problem, and `newtons()`.
- Which `LinkError` is given when a call to the `Hub` gets no answer, or when `live_sequence()` fails.
- That `TcpHub` hands over the bytes that it read, and its time limits and reconnecting, on a simulated network with faults. The demo and the largest batch are also run over a real socket.
- That a `TcpHub` reads a hub through `grants.peer`, and asks nothing of one whose certificate isn't trusted. The TLS there is simulated, so no test uses a real certificate.
- The fake hub and the demo.

That a provider of `Hub` returns a whole reply, or says why not, is checked on every call.
