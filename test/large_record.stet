// Reopens the record of a large menu, and prints how long that and a replay took.

import prescale { Kept, Menu, MenuLine, Record, Run, Tally }

const line_count = 100_000

// This is the limit that the package promises for a menu of that size.
const time_limit = 10s

data WrongAnswer { what: Text }
data TooSlow { what: Text }

fn check_time(what: Str, start: MonotonicTime) {
  taken = Clock.monotonic() - start
  Console.print("{what} in {taken}")
  if taken >= time_limit { fail TooSlow { what } }
}

fn large_run() -> Run {
  lines = List.filled_by(line_count, number => MenuLine { name: "line {number}", prescale: 2 })
  var run = Run.new(Menu.new(lines))
  for line in 0..line_count { _ = run.offer_batch(line, [1, 2, 3]) }
  run
}

// The record that the same run would have made with every line bypassed.
fn as_calibration(take record: Record) -> Record {
  kept = List.filled_by(3, i => Kept { event: u64(i + 1), is_bypassed: i != 1 })
  for edit line in record.lines {
    line.is_bypassed = true
    line.blocks[0] = Tally.new(2, 3, kept)
  }

  record
}

fn is_refused_for_bypass(record: Record) -> Bool {
  _ = Run.reopen(record) catch problem { return problem == :calibration_record(0) }
  false
}

fn main() {
  run = large_run()
  record = run.record()

  var start = Clock.monotonic()
  replayed = Run.replay(run.menu, record)
  check_time("100,000 lines replayed", start)

  start = Clock.monotonic()
  reopened = Run.reopen(record)
  check_time("100,000 lines reopened", start)
  if reopened != run or reopened != replayed { fail WrongAnswer { what: "the reopened run" } }

  calibration = as_calibration(record)
  start = Clock.monotonic()
  if not is_refused_for_bypass(calibration) { fail WrongAnswer { what: "a calibration record" } }
  check_time("100,000 bypassed lines refused", start)
}
