// A small lashing dashboard. It prints a line for each batch, with each rod's share of its proof
// load.

import cli
import grants
import settings
import tasks
import tensiometer { Client, Hub, Reading, Rejection, Rods, TcpHub }
import tls
import ./ship

const batch_size = 4
const max_tries = 3

// Watches the lashing rods on a gauge hub.
data Options is cli.Cli {
  hub: settings.Peer,  // the hub's address on this machine, as HOST:PORT
  from: u64?,          // the first frame to read, if not the live one
  batches: Size = 40,  // how many batches to ask for
}

fn describe(reading: Reading) -> Text {
  percent = reading.newtons() * 100 / reading.proof_load.units
  "rod {reading.rod} {"{reading.tension}".pad_start(7)} kN {"{percent}".pad_start(3)}%"
}

// Whether the batch that begins at `first` is only waiting for the hub. `sampled` is the hub's
// position when it was last asked.
fn is_outage(rejection: Rejection, first: u64, edit sampled: u64) -> Bool {
  if rejection.resume_at == first { return true }
  if not rejection.problems.any(problem => problem is :cut_off(_, _)) { return false }

  // The hub may have paused, or the link may be unable to carry a whole batch. It's the link if the
  // hub had the next frame before this try began, or if the link garbles the hub's position too.
  hub_had_more = Int.wrap(sampled -% rejection.resume_at) > 0
  sampled = tensiometer.live_sequence() catch cause { return cause != :garbled }
  not hub_had_more
}

fn watch(start: u64, batches: Size) {
  rods = Rods.new(ship.rods)
  var client = Client.new(rods, start), tries = 0, sampled = start
  for _ in 0..batches {
    batch = client.next_batch(batch_size) catch rejection {
      // Show every rejection, since it may hold an overload.
      Console.print("{rejection}")

      // An outage doesn't count as a try, so it never makes this give up on a batch.
      if not is_outage(rejection, client.next_sequence, edit sampled) { tries += 1 }
      if rejection.is_worth_retrying() and tries < max_tries {
        if tasks.sleep(200ms) is not :woke { return }
      } else {
        Console.print("starting a new run at frame {rejection.resume_at}")
        client = Client.new(rods, rejection.resume_at)
        tries = 0
      }

      continue
    }

    tries = 0
    first = "{batch.readings[0].sequence}".pad_start(5)
    Console.print("{first} | {batch.readings.map(describe).join(" | ")}")
  }
}

fn main() -> u8 {
  options = cli.read<Options>("dashboard") catch e { return cli.report(e) }
  peer = grants.local_peer(options.hub.host, options.hub.port) else {
    Log.line("the hub has to be on this machine")
    return 2
  }

  with Tls = tls.Off {}, Hub = TcpHub.new(peer) {
    watch(options.from else tensiometer.live_sequence(), options.batches)
  }

  0
}
