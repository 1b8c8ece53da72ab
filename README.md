# tensiometer
This Stet package is for programs that watch a ship's container lashing rods. It reads each rod's strain gauge through a gauge hub, converts the counts to kilonewtons, and tells you when a rod's tension nears or passes its proof load.

The hub sends each sample as a numbered frame. Most programs read those with a **watch**, which retries for you, gets past overloads and lost frames, and warns before a rod is overloaded. A **client** is simpler: it gives you a whole batch of readings, or else every reason why it rejected the batch.

Start with the example below, and read the warnings in bold before you rely on a watch. The last two sections say what's proved, and what's only tested.

## Keep a watch
Make a program with `stet new DIR tool empty`, and run `stet add PATH ship/tensiometer` there, with the path of this folder. In its package.stet, put `may use network, tasks` below the package's entry, and `may connect to 127.0.0.1:7411` below `limits`, both indented. The package can reach only the hub that you give it. Then put this in src/main.stet:

```stet
import grants
import tasks
import tls
import ship/tensiometer { Hub, Problem, Rod, Rods, TcpHub, Watch }

// The scale is in newtons a count, and the proof load is in kilonewtons.
const lashings: List<Rod> = [
  Rod { id: 1, offset: 1200, scale: 2.5, proof_load: 375 },
  Rod { id: 2, offset: -340, scale: 2.48, proof_load: 375 },
  Rod { id: 3, offset: 75, scale: 1.25, proof_load: 245 },
  Rod { id: 4, offset: 0, scale: 1.262, proof_load: 245 },
]

// A real program would start at tensiometer.live_sequence(), and go on for the whole voyage.
fn keep_watch() {
  rods = Rods.new(lashings)
  var watch = Watch.new(rods, start: 0, warning_share: 80, calm_count: 8, silence_limit: 12)
  while watch.place() < 84 {
    round = watch.next_round(4)
    for reading in round.overloads { Console.print("{Problem.overload(reading)}") }
    for frame in round.uncalibrated { Console.print("{frame}") }
    for stretch in round.lost { Console.print("{stretch}") }
    for change in round.changes { Console.print("{change}") }
    for status in watch.board() {
      if status.is_silent { Console.print("rod {status.rod} is silent") }
    }

    if round.stopped is some(why) {
      Console.print("{why}")
      if tasks.sleep(1s) is not :woke { return }
    }
  }
}

fn main() {
  peer = grants.local_peer("127.0.0.1", 7411) else panic("that's a local address")
  with Tls = tls.Off {}, Hub = TcpHub.new(peer) { keep_watch() }
}
```

To give it a hub, start the simulator from this package's folder. Its ship rolls into a warning and then an overload within ten seconds.

```sh
stet build demo/simulator.stet -o tmp/simulator
tmp/simulator --stop-after 5m &
```

`stet run` in your program's folder then prints this:

```text
rod 1 became normal at frame 0
rod 2 became normal at frame 1
rod 3 became normal at frame 2
rod 4 became normal at frame 3
rod 4 became warning at frame 51
rod 3 became warning at frame 54
rod 4 reads 254.164 kN in frame 83, above its proof load of 245.000 kN
rod 4 became overloaded at frame 83
```

For a fuller program, which also shows each rod's level, try `stet run demo/dashboard.stet -- --hub 127.0.0.1:7411 --from 0`.

For a hub on another machine, use `grants.peer` (and drop `tls.Off`), or `grants.peer_plaintext` if it has no TLS. A `TcpHub` waits 10 seconds for each frame, unless you pass another `patience`. Give each task its own.

A reading has its `rod`, `sequence`, `counts`, `proof_load` and `tension` in kilonewtons, and `newtons()`. Tension is `(counts - offset) × scale`, rounded up to a whole newton. A reading exactly at the proof load is accepted, and so is a negative one.

### Rounds
A frame is *settled* once a watch has read it or given it up as lost, and the watch's `place()` is the first that isn't. `next_round(size)` settles the next 1 to 65,535 frames, and gives a `Round`, whose lists are each in frame order:

| Field | What it has |
|-|-|
| `readings` | Each frame that arrived intact, from a listed rod and within its proof load. It may have come in any reply, even one that was cut off, or in an earlier round. |
| `overloads` | Each overload that first arrived in this round, or that a re-zero has made one since the last, even if its frame is out of place or not yet settled. It's given again only if the hub's numbering goes back. |
| `uncalibrated` | The `rod` and `sequence` of each frame from a rod that isn't listed. |
| `lost` | Each stretch, from `first` to `last`, that never arrived intact, though at least three replies had a later frame intact. **Any of those frames could have been an overload.** A round goes past its last frame to finish a stretch that the hub left out. |
| `changes` | Each change of level: its `rod`, the new `level`, and the `sequence` of the frame that caused it. |
| `stopped` | Why the round ended early, or none. It keeps what it has settled, so always show its lists. |

| `stopped` | Meaning |
|-|-|
| `:cut_off(place, cause)` | The hub was unreachable, slow or hung up, its replies had no intact frame, or your task was canceled. That loses nothing, so wait and run another round. |
| `:went_back(place, found)` | The hub answered only with earlier frames. A watch never goes back, so **it settles nothing until the hub catches up**. To follow the hub, start a new watch at `found`, as the demo does. That one won't know which rods were overloaded. |

A round reports only when it ends, so a smaller one warns sooner. **Without a deadline, an overload that has arrived waits for its round's retries, and each can take the whole `patience`.** To warn and redraw on time, give it a deadline, as in `tasks.limit_waits(1s, () => watch.next_round(200))`. It then stops at once, and says that it was canceled. What had arrived counts as it would in any other reply: that round reports its overloads, and the next settles its frames.

### Keeping up with the hub
A real hub keeps only its latest frames, and goes on sampling while it's being asked. On a sound link, a watch loses only the frames that were gone when it first asked, or when an outage ended, whatever the rods read. That holds while **the hub keeps at least ten rounds' worth of frames, and takes at most a quarter of a round's worth between requests**. So rounds of 100 suit a hub that keeps 1,000 frames, and takes up to 25 samples between requests, counting the time that your program spends between rounds. Beyond that limit, use larger rounds. Otherwise the watch still accepts what arrives, but may lose the frames in between.

**On a link that damages frames, a watch can fall behind its hub and lose sound ones, even within that limit.**

### What a watch gets past
With rounds of any size, a watch gets past each of these, if the hub has a later frame and any deadline leaves time for it:
- 15 frames in a row that the link swallows. That looks like an outage at first, so a few rounds may stop.
- 300 stray bytes at the start of each connection, such as a gateway's greeting, which cost no frame. `live_sequence()` doesn't get past a greeting, and fails as garbled, so choose the watch's first frame some other way.
- 100 damaged frames in a row, or half a round's worth if that's more.

Beyond those limits it may keep stopping, with a reason. To get a later frame, it may ask for frames past the end of its round, and waiting for those delays alarms. So a round's first request is for at most 16 frames, or the round's size if that's more. If a run of damaged frames is too long for that, a deadline has to leave time for two requests: one of up to 25 frames, and one for the run and the frame after it.

### The board
`board()` lists the rods by id, without asking the hub. Each has its `rod`, `level`, `latest` settled reading and `peak` tension, which count overloads and are none at first. `is_silent` is true while at least `silence_limit` frames have been settled since its latest reading, or since the start.

| Level | When |
|-|-|
| `:unseen` | Until the rod's first reading. |
| `:normal` | When no other level applies. |
| `:warning` | From a reading at or above `warning_share` percent (1 to 100) of the proof load, or far below zero, until `calm_count` readings in a row are neither. A lost frame restarts every rod's count. |
| `:overloaded` | Once an overload is reported, for the life of the watch. |

A watch can't tell a broken gauge from a sound one. So **a reading that's more than half of its proof load below zero acts on its rod's level like one at the warning share**. It's still accepted, by watches and clients, and is still the rod's latest reading.

### Re-zero a slack rod
A gauge drifts, so a slack rod comes to read a little above or below zero. Slacken the rod, run rounds until the board shows a reading that was taken since, and call `rezero(id)`. The counts of that latest reading become the rod's offset, which is returned for you to save. It doesn't ask the hub.

```stet
fn zero_gauge(edit watch: Watch, id: u16) -> Text {
  offset = watch.rezero(id) catch refusal { return "{refusal}" }
  "rod {id} now has offset {offset}"
}
```

**A rod that's re-zeroed under a light load reads that much too low from then on,** so its warnings and overloads come that much late. A watch can't tell a light load from drift, so check that the rod really is slack. The limit of a tenth, below, goes by the list that the watch was given, so a new watch with a saved offset allows another tenth from there.

The place and the board stay as they are. Each of the rod's frames that's settled afterward is read with the new offset, even one that had already arrived. If that makes one an overload, the next round reports it. If it brings a reported overload within the proof load, that frame is accepted, but the peak stands and the rod stays overloaded.

A refusal changes nothing. It's a `RezeroRefusal`, which prints as a sentence, and is the first of these that applies:

| Refusal | Meaning |
|-|-|
| `:not_listed(rod)` | The watch has no such rod. |
| `:no_reading(rod)` | The rod has no latest reading. |
| `:not_slack(rod, tension)` | By the calibration that it was listed with, the rod reads more than a tenth of its proof load above or below zero, before or after rounding. Exactly a tenth is allowed. |
| `:unwatchable(rod)` | With that offset, even the largest count wouldn't be above the proof load, so the rod could never show an overload. |

## When a list of rods is refused
`Rods.new` fails at the first rod in the list that has something wrong. A rod with both faults is refused as a repeat.

| Failure | Meaning |
|-|-|
| `DuplicateRod { id }` | An earlier rod has the same id. |
| `UnwatchableRod { id, highest_tension, proof_load }` | Even the largest count, 2,147,483,647, isn't above the rod's proof load, so it could never show an overload. |

**This catches only some slips, and doesn't show that a calibration is right.** For a 245 kN rod with a scale of 0.05, it catches a scale typed in kilonewtons, or a proof load typed in newtons. With a scale of 2.5, both slips get through, and the rod then looks healthy at far above its proof load. So check each rod's figures against its certificate.

## Read batches yourself
A `Client` reads batches of 1 to 65,535 readings, and leaves the retries to you. Import it from the package, and make one with `Client.new(rods, start)`.

```stet
fn next_report(edit client: Client) -> Text {
  batch = client.next_batch(2) catch rejection { return "{rejection}" }
  batch.readings.map(reading => "rod {reading.rod}: {reading.tension} kN").join(", ")
}
```

A batch is rejected if it has any of the problems below. Always show the rejection, since **that's where overloads are reported**. It comes only when the batch ends, so a smaller batch warns sooner. It prints as a sentence, `overloads()` gives those readings, and `problems` lists all that was wrong:

| Problem | Meaning |
|-|-|
| `:overload(reading)` | The reading is above its rod's proof load. |
| `:out_of_sequence(expected, found)` | Frames are missing, or the sequence went back. |
| `:damaged(sequence)` | The frame's checksum or marker is wrong. |
| `:unknown_rod(rod, sequence)` | The client has no calibration for the rod. |
| `:cut_off(sequence, cause)` | The hub was unreachable, slow or hung up, lost or stray bytes shifted its frames, or your task was canceled. |

The client stays where it was, so the next call asks for the same frames, and reconnects if it has to. `is_worth_retrying()` says whether that could help. It's true even when your task was canceled, so wait between tries, and stop if that wait is canceled.

**A client never gets past an overload,** or a frame that's lost for good. To go on, start a new run with `Client.new(rods, rejection.resume_at)`. Retry first if that's advised, since the new run skips the frames that were damaged or missing, and any of those could be an overload. A watch does both for you.

## Test with the fake hub
A test that says `with tensiometer` gets a fake hub, whose samples are numbered from 0. This one tests `next_report`:

```stet
test "the dashboard says why a batch was rejected" with tensiometer {
  Hub.measure(lashings[0], 120)
  Hub.measure(lashings[2], 80)
  Hub.corrupt_checksum(1)
  var client = Client.new(Rods.new(lashings), start: 0)
  expect next_report(edit client) == "batch rejected: frame 1 is damaged"
  expect next_report(edit client) == "rod 1: 120.000 kN, rod 3: 80.000 kN"
}
```

| Call | What the fake does |
|-|-|
| `Hub.measure(rod, kilonewtons)` | Takes a sample of that tension, or the nearest count below it. |
| `Hub.sample(rod_id, counts)` | Takes a sample of raw counts. |
| `Hub.report_overload(rod)` | Takes a sample just above the proof load. |
| `Hub.drop_frame(sequence, times: 1)` | Leaves that frame out, that many times. |
| `Hub.corrupt_checksum(sequence, times: 1)` | Sends that frame with a bad checksum, that many times. |

It takes samples for any rod, even one that `Rods.new` would refuse. It times out at once when it runs out of samples, and panics if the rod's gauge has no such count. A watch loses a spoiled frame only once the fake has a later sample. To start at another number, write `with Hub = tensiometer.FakeHub.new(first: 500)`.

## The protocol
It runs over TCP. Numbers are big-endian, and each record ends with the CRC-32 of its earlier bytes.

| Record | From | Bytes |
|-|-|-|
| Frame | hub | `LF`, rod (u16), sequence (u64), counts (i32), CRC |
| Ask for frames | client | `LR`, count (u16), first sequence (u64), CRC |
| Ask for the position | client | `LQ`, ten zero bytes, CRC |
| Position | hub | `LP`, two zero bytes, the next sample's sequence (u64), CRC |

Asked for frames, a hub streams that many from the first one on, and waits for any that it has yet to sample. If it doesn't have the first one, it starts with the next that it has, or else with its oldest. It numbers all of its rods' samples in one sequence, in which 0 follows the largest u64.

**A hub has to keep its numbering when it restarts,** since nothing in a frame shows a restart. If it starts again from 0, and has reached a client's place by the time that client asks or retries, the client carries on as if nothing had happened, and so does a watch. It never sees the new frames before that place, or the old ones that it had yet to read, so any overloads among them are missed.

## What's proved
These promises hold for whatever bytes a `Hub` returns. These five matter most:

1. **No overload is accepted.** Neither a client nor a watch accepts a reading above its rod's proof load.
2. **No overload that arrives is hidden.** If its frame is intact anywhere in a reply, a client's rejection names it. A watch reports it in that round, unless it has done so before, and its rod stays overloaded. A reply is only as long as was asked for, so a frame that stray bytes push past its end hasn't arrived.
3. **No frame is skipped.** An accepted batch has as many readings as were asked for, with no gaps, and begins where the last one ended. A round settles each frame from the old place to the new one exactly once, and its `readings` are the accepted ones, in order.
4. **A watch doesn't lose a frame lightly.** It gives one up only after three replies lacked it and had a later frame intact, and such a reply counts even if it was canceled. A frame that arrives intact before it's settled is never lost. If it's from a listed rod and within its proof load, it's accepted or waits for a later round, though a re-zero can make it an overload.
5. **Frames are read truly.** A frame is encoded as the protocol's table says, and is decoded only if its size, marker and checksum are right. Every record decodes to what was encoded, and is refused if any one byte is changed. A tension is the exact one rounded up, so a larger count never gives a smaller tension.

**A client** accepts a batch exactly when nothing is wrong with it, and each reading is what its frame said, by that rod's calibration, and is within the proof load even before rounding. A rejection leaves the client as it was, and gives at least one reason. It lists all that was wrong with the frames that were found, in order, and nothing else. `resume_at` follows the last of those frames. Each overload that it names is a real one in the reply, and `overloads()` gives just those. A client makes one request for each batch, for just its frames. It hangs up and advises a retry exactly when there was no reply, or one that was cut off, shifted, damaged or out of sequence. `live_sequence()` returns the position that the hub sent, or else hangs up and fails.

**A round** never goes on asking for ever, and says that it stopped exactly when it settled too few frames. Its first request is for at most 16 frames, or its size if that's more. Each request is for at least a quarter of the round, until a reply is garbled, or has a damaged frame or a gap inside it. After a loss, each request in that round or a later one stays within its round, or else is for at most a quarter of it (rounded up) or two frames, until a reply doesn't begin with the frame that was asked for.

**A stop** never makes a watch forget the replies that have counted against a frame. They count from round to round, until a reply has the frame that its request began at, or has only earlier frames.

**The board** keeps the settings that it was given, and lists the rods by id. Each reading that it takes in sets that rod's level, latest reading and peak as described above, touches no other rod, and gives a change exactly when the level changes. A rod is never normal while its latest reading is at the warning share or above, or far below zero. It's called silent once its count of frames reaches the limit.

**A list of rods** is kept as it was given, or refused, exactly as described above. So an intact frame with a listed rod's largest count always makes a client name an overload.

**A re-zero** is refused exactly as its table says, and then changes nothing. Otherwise the latest counts become the rod's offset, and read exactly 0 kN. It doesn't ask the hub, or change the place, the board or another rod. The rod's waiting frames are read again, and the next round reports any that's then an overload, unless it was reported before. However often a rod is re-zeroed, its zero stays within a tenth of its proof load of the listed one, its scale and proof load stay as listed, and it can still be overloaded. No round changes an offset.

Here "intact" means that 20 bytes have the marker and a good checksum, unless they straddle two frames of a reply that's nothing but good frames. A checksum catches accidents, and not forgery, and about one random change in four billion gets past it. The proofs rely on Stet's standard library, including its CRC-32. They also rely on a `Hub` to return a whole reply or say why not, which is checked on every call.

## What's only tested
1. **A watch gets past bad frames.** It's run past swallowed, short and damaged frames and greetings, with generated round sizes and deadlines up to the limits above, and has to lose no other frame.
2. **A watch keeps up with its hub** on a sound link, within the limit above, whatever the rods read. It's run on generated hubs that keep only their latest frames, with outages.
3. **A round's results are put together rightly.** A plain model checks them on generated voyages, with faulty links and re-zeros. That covers handing each reading over unchanged, listing lost and uncalibrated frames, the order of the lists, the reasons for a stop, and giving the board each reading and loss in order, with the right count of frames. It also checks that a watch doesn't ask again for a frame that three replies have counted against.
4. **A watch reports no overload twice, or falsely.** The model checks this too. It includes remembering which waiting frames were reported before a re-zero, where a slip could leave an overload unreported after a second one.
5. **A `TcpHub` hands over the bytes that it read,** keeps its time limits, reconnects, and asks nothing of a hub whose certificate isn't trusted. The network and its TLS are simulated, so no test uses a real certificate. The example above, the demo, and the largest batches and rounds are also run over a real socket.

Tests also cover cancellation, the longest stretches, the fake hub, `newtons()`, the wording of messages, which `LinkError` is given, and the byte layout of the records other than frames. In a shifted reply, they cover listing each intact frame once and in order, and counting the damaged ones, on which `resume_at` depends. A frame with any two bits flipped is tested on one sample.
