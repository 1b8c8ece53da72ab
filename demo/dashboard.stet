// A small lashing dashboard. It prints what happened in each round of a watch, and then a line with
// each rod's level and its share of its proof load.

import cli
import grants
import settings
import tasks
import tensiometer { Hub, Level, Problem, Reading, RodStatus, Rods, Round, TcpHub, Watch }
import tls
import ./ship

const round_size = 4
const most_rounds_behind = 3

// Watches the lashing rods on a gauge hub.
data Options is cli.Cli {
  hub: settings.Peer,  // the hub's address on this machine, as HOST:PORT
  from: u64?,          // the first frame to read, if not the live one
  batches: Size = 40,  // how many rounds of four frames to ask for
}

fn new_watch(start: u64) -> Watch {
  Watch.new(Rods.new(ship.rods), start, warning_share: 80, calm_count: 8, silence_limit: 12)
}

fn describe_reading(reading: Reading) -> Text {
  percent = reading.newtons() * 100 / reading.proof_load.units
  "{"{reading.tension}".pad_start(7)} kN {"{percent}".pad_start(3)}%"
}

fn describe_rod(status: RodStatus, overloaded: Set<u16>) -> Text {
  level = if overloaded.has(status.rod) { Level.overloaded } else { status.level }
  latest = status.latest.map(describe_reading) else "no reading"
  "rod {status.rod} {latest} {level.name}{if status.is_silent { ", silent" } else { "" }}"
}

// `overloaded` has the rods that any watch has shown as overloaded, since a new one doesn't know.
fn show_events(round: Round, edit overloaded: Set<u16>) {
  for reading in round.overloads { Console.print("{Problem.overload(reading)}") }
  for frame in round.uncalibrated { Console.print("{frame}") }
  for stretch in round.lost { Console.print("{stretch}") }
  for change in round.changes {
    if not overloaded.has(change.rod) { Console.print("{change}") }
    if change.level == :overloaded { overloaded.add(change.rod) }
  }
}

fn keep_watch(start: u64, rounds: Size) {
  var watch = new_watch(start), overloaded = Set<u16>(), rounds_behind = 0
  for _ in 0..rounds {
    first = watch.place()
    round = watch.next_round(round_size)
    show_events(round, edit overloaded)
    if watch.place() != first {
      rounds_behind = 0
      rods = watch.board().map(status => describe_rod(status, overloaded))
      Console.print("{"{first}".pad_start(5)} | {rods.join(" | ")}")
    }

    stop = round.stopped else continue
    Console.print("{stop}")

    // A watch never goes back, so it would miss a restarted hub's overloads until that caught up.
    if stop is :went_back(_, found) {
      rounds_behind += 1
      if rounds_behind == most_rounds_behind {
        Console.print("starting a new watch at frame {found}")
        watch = new_watch(found)
        rounds_behind = 0
      }
    }

    if tasks.sleep(200ms) is not :woke { return }
  }
}

fn main() -> u8 {
  options = cli.read<Options>("dashboard") catch e { return cli.report(e) }
  peer = grants.local_peer(options.hub.host, options.hub.port) else {
    Log.line("the hub has to be on this machine")
    return 2
  }

  with Tls = tls.Off {}, Hub = TcpHub.new(peer) {
    keep_watch(options.from else tensiometer.live_sequence(), options.batches)
  }

  0
}
