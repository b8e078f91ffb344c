// Reopens the record of a large menu, and prints how long that and a replay took.

import prescale { Kept, Menu, MenuLine, Record, Run, Tally }
import ./checks { Timer, check_answer }

const line_count = 100_000

// This is the limit that the package promises for a menu of that size.
const time_limit = 10s

fn large_run() -> Run {
  lines = List.filled_by(line_count, number => MenuLine { name: "line {number}", prescale: 2 })
  var run = Run.new(Menu.new(lines))
  for line in 0..line_count { _ = run.offer_batch(line, [1, 2, 3]) }
  run
}

// The record that the same run would have made with every line bypassed.
fn as_calibration(take record: Record) -> Record {
  kept = List.filled_by(3, i => Kept { event: u64(i + 1), is_bypassed: i != 1 })
  for edit line in record.lines {
    line.is_bypassed = true
    line.blocks[0] = Tally.new(2, 3, kept)
  }

  record
}

fn is_refused_for_bypass(record: Record) -> Bool {
  _ = Run.reopen(record) catch problem { return problem == :calibration_record(0) }
  false
}

fn main() {
  run = large_run()
  record = run.record()

  var timer = Timer.start("100,000 lines replayed", time_limit)
  replayed = Run.replay(run.menu, record)
  timer.finish()

  timer = Timer.start("100,000 lines reopened", time_limit)
  reopened = Run.reopen(record)
  timer.finish()
  check_answer("the reopened run", reopened == run and reopened == replayed)

  calibration = as_calibration(record)
  timer = Timer.start("100,000 bypassed lines refused", time_limit)
  check_answer("a calibration record", is_refused_for_bypass(calibration))
  timer.finish()
}
