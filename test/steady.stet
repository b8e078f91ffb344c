// Repeats each call that a caller might make for every candidate, on a run that already holds a
// million kept events in a block, and many blocks. None may take longer for what the run holds.

import prescale { Event, Menu, MenuLine, Run }
import ./checks { Timer, WrongAnswer, check_answer }

const held = 1_000_000
const blocks = 200_000
const repeats = 1_000_000

// Each call's repeats take well under a second. They would take minutes, if it went through a
// block's kept events or a line's blocks.
const time_limit = 10s

type Call =
  | offer
  | batch
  | whole_event
  | whole_events
  | schedule
  | next_block
  | open_counts
  | finished_counts

// The first block and the open one are large, and those between them are empty.
fn long_run(bypassed: [Text]) -> Run {
  menu = Menu.new([MenuLine { name: "jet", prescale: 2 }], allows_bypass: true)
  var run = Run.new(menu.with_bypass(bypassed))
  fill_block(edit run)
  for _ in 0..blocks { run.next_block() }
  fill_block(edit run)
  run
}

fn fill_block(edit run: Run) {
  for event in 0..2 * held { _ = run.offer_event(u64(event), [0]) }
}

fn read_counts(what: Str, run: Run, block: Int) {
  tally = run.lines[0].tally(block) else fail WrongAnswer { what }
  accepted = tally.candidates / 2
  bypassed = if run.lines[0].is_bypassed { tally.candidates - accepted } else { 0 }
  check_answer(what, (tally.accepted(), tally.bypassed()) == (accepted, bypassed))

  whole = run.event_tally(block) else fail WrongAnswer { what }
  whole_bypassed = if run.lines[0].is_bypassed { held } else { 0 }
  counts = (whole.offered, whole.accepted(), whole.bypassed())
  check_answer(what, counts == (2 * held, held, whole_bypassed))
}

fn repeat_call(call: Call, is_bypassed: Bool) {
  what = "{call}, on a {if is_bypassed { "bypassed" } else { "plain" }} line,"
  var run = long_run(if is_bypassed { ["jet"] } else { [] })
  timer = Timer.start(what, time_limit)
  for _ in 0..repeats {
    // The run changes each time, so that the compiler can't reuse an answer.
    _ = run.offer(0, 1)
    match call {
      :offer => _ = run.offer(0, 2)
      :batch => _ = run.offer_batch(0, [2, 3, 4])
      :whole_event => _ = run.offer_event(2, [0])
      :whole_events => _ = run.offer_events([Event { number: 2, fired: [0] }])
      :schedule => run.schedule([3])
      :next_block => run.next_block()
      :open_counts => read_counts(what, run, run.block)
      :finished_counts => read_counts(what, run, 0)
    }

    timer.check()
  }

  timer.finish()
}

fn main() {
  for call in Call.all {
    for is_bypassed in [false, true] { repeat_call(call, is_bypassed) }
  }
}
