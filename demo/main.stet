// Simulates three luminosity blocks of a small trigger menu, and prints what each line kept.

import json
import prescale { Menu, MenuLine, Record, Run }
import random

const events_per_block = 100_000

// The share of events that are candidates on each line, in the menu's order.
const rates = [0.002, 0.05, 0.6]

fn simulate_run(menu: Menu, seed: u64) -> Run {
  var run = Run.new(menu), rng = random.new(seed)
  for block in 0..3 {
    if block > 0 { run.next_block() }

    // The beams fade, so there's room for more. This waits until block 2 begins.
    if block == 1 { run.schedule([1, 20, 500]) }

    for line, rate in rates {
      var candidates = List<u64>()
      for event in block * events_per_block..(block + 1) * events_per_block {
        if rng.float() < rate { candidates.push(u64(event)) }
      }

      _ = run.offer_batch(line, candidates)
    }
  }

  run
}

fn print_counts(run: Run) {
  for line in run.lines {
    Console.print(line.name)
    for block in 0..=run.block {
      tally = line.tally(block) else panic("every line has each of the run's blocks")
      counts = "{tally.accepted()} of {tally.candidates} accepted"
      Console.print("  block {block}, prescale {tally.prescale}: {counts}")
    }
  }
}

fn main() {
  menu = Menu.new([
    MenuLine { name: "single_muon", prescale: 1 },
    MenuLine { name: "jet_100", prescale: 50 },
    MenuLine { name: "min_bias", prescale: 1000 },
  ])

  run = simulate_run(menu, 2027)
  print_counts(run)

  saved = json.encode(run.record())
  replayed = Run.replay(menu, json.decode_strict<Record>(saved))
  Console.print("The replay is the same run: {replayed == run}")
  Console.print(
    "A rerun keeps the same events: {simulate_run(menu, 2027).record() == run.record()}"
  )
}
