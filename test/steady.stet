// Repeats each call that a caller might make for every candidate, on a run that already holds a
// million kept events in a block, and many blocks. None may take longer for what the run holds.

import prescale { Event, Menu, MenuLine, Run }

const held = 1_000_000
const blocks = 200_000
const repeats = 1_000_000

// Each call's repeats take well under a second. They would take minutes, if it went through a
// block's kept events or a line's blocks.
const time_limit = 10s

type Call =
  | offer
  | batch
  | whole_event
  | whole_events
  | schedule
  | next_block
  | open_counts
  | finished_counts

// The first block and the open one are large, and those between them are empty.
fn long_run(bypassed: [Text]) -> Run {
  menu = Menu.new([MenuLine { name: "jet", prescale: 2 }], allows_bypass: true)
  var run = Run.new(menu.with_bypass(bypassed))
  fill_block(edit run)
  for _ in 0..blocks { run.next_block() }
  fill_block(edit run)
  run
}

fn fill_block(edit run: Run) {
  for event in 0..2 * held { _ = run.offer_event(u64(event), [0]) }
}

data WrongAnswer { block: Int }

fn read_counts(run: Run, block: Int) {
  tally = run.lines[0].tally(block) else fail WrongAnswer { block }
  accepted = tally.candidates / 2
  bypassed = if run.lines[0].is_bypassed { tally.candidates - accepted } else { 0 }
  if (tally.accepted(), tally.bypassed()) != (accepted, bypassed) { fail WrongAnswer { block } }

  whole = run.event_tally(block) else fail WrongAnswer { block }
  whole_bypassed = if run.lines[0].is_bypassed { held } else { 0 }
  if (whole.offered, whole.accepted(), whole.bypassed()) != (2 * held, held, whole_bypassed) {
    fail WrongAnswer { block }
  }
}

// Returns whether the repeats ended in time.
fn keeps_up(call: Call, edit run: Run) -> Bool {
  start = Clock.monotonic()
  for _ in 0..repeats {
    // The run changes each time, so that the compiler can't reuse an answer.
    _ = run.offer(0, 1)
    match call {
      :offer => _ = run.offer(0, 2)
      :batch => _ = run.offer_batch(0, [2, 3, 4])
      :whole_event => _ = run.offer_event(2, [0])
      :whole_events => _ = run.offer_events([Event { number: 2, fired: [0] }])
      :schedule => run.schedule([3])
      :next_block => run.next_block()
      :open_counts => read_counts(run, run.block)
      :finished_counts => read_counts(run, 0)
    }

    if Clock.monotonic() - start > time_limit { return false }
  }

  true
}

fn main() -> u8 {
  var code: u8 = 0
  for call in Call.all {
    for is_bypassed in [false, true] {
      var run = long_run(if is_bypassed { ["jet"] } else { [] })
      if keeps_up(call, edit run) { continue }
      Console.print("too slow: {call}, on a {if is_bypassed { "bypassed" } else { "plain" }} line")
      code = 1
    }
  }

  code
}
