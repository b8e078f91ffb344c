// Gets every pair's overlap for large runs, checks them, and prints how long each took.

import prescale { Menu, MenuLine, Run }
import ./checks { Timer, check_answer }

// This is the limit that the package promises for the run of 500 lines and its table.
const time_limit = 10s

fn new_run(lines: Size) -> Run {
  Run.new(Menu.new(List.filled_by(lines, n => MenuLine { name: "line {n}", prescale: 1 })))
}

fn check_table(what: Str, run: Run, expected: fn(Int, Int) -> Int) {
  overlaps = run.overlap_table(0, run.block)
  for line in 0..run.lines.size {
    for other in 0..run.lines.size {
      check_answer(what, overlaps[line][other] == expected(line, other))
    }
  }
}

fn million_events() {
  what = "1,000,000 events on 500 lines"
  timer = Timer.start(what, time_limit)
  var run = new_run(500)
  for event in 0..1_000_000 {
    if event > 0 and event % 1000 == 0 { run.next_block() }
    _ = run.offer_event(u64(event), [event % 250, 250 + event / 250 % 250])
  }

  check_table(what, run, (line, other) => {
    if line == other { 4000 } else if (line < 250) != (other < 250) { 16 } else { 0 }
  })

  timer.finish()

  in_block_0 = run.overlap_table(0, 0)[0]
  check_answer(what, (in_block_0[0], in_block_0[253], in_block_0[254]) == (4, 1, 0))
}

// Each event fires `width` lines in a row, and each line begins as many events as any other.
data Shape { lines: Size, width: Size, rounds: Size, events_per_block: Size }

// Each takes about a second at most. One of them would run out of time, if the table went through
// the events for each line, or through the menu for each event, or through the pairs for each
// block.
const shapes = [
  Shape { lines: 5000, width: 2, rounds: 400, events_per_block: 2_000_000 },
  Shape { lines: 3000, width: 3, rounds: 1, events_per_block: 2 },
  Shape { lines: 500, width: 200, rounds: 10, events_per_block: 1000 },
]

fn run_of_shape(shape: Shape) {
  timer = Timer.start("{shape}", time_limit)
  var run = new_run(shape.lines)
  for event in 0..shape.lines * shape.rounds {
    if event > 0 and event % shape.events_per_block == 0 { run.next_block() }
    _ = run.offer_event(u64(event), List.filled_by(shape.width, i => (event + i) % shape.lines))
  }

  check_table("{shape}", run, (line, other) => {
    apart = min((line - other).abs(), shape.lines - (line - other).abs())
    max(shape.width - apart, 0) * shape.rounds
  })

  timer.finish()
}

fn main() {
  for shape in shapes { run_of_shape(shape) }
  million_events()
}
