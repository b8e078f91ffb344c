// Feeds whole events to large menus, checks the reports, and prints how long each took.

import json
import prescale { Event, LineReport, Menu, MenuLine, Record, Run }
import ./checks { Timer, check_answer }

const blocks = 1000
const events_per_block = 10_000

// This is the limit that the package promises for the run of 1,000 lines and its report.
const time_limit = 10s

fn menu_of(lines: Size) -> Menu {
  Menu.new(List.filled_by(lines, number => MenuLine { name: "line {number}", prescale: 100 }))
}

fn lines_fired_by(event: Int) -> [Int; 5] {
  first = 5 * (event % 200)
  [first, first + 1, first + 2, first + 3, first + 4]
}

fn offer_block(edit run: Run, is_batched: Bool) {
  first = run.block * events_per_block
  if is_batched {
    _ = run.offer_events(List.filled_by(events_per_block, i => Event {
      number: u64(first + i),
      fired: copy lines_fired_by(first + i)[..],
    }))
  } else {
    for event in first..first + events_per_block {
      _ = run.offer_event(u64(event), lines_fired_by(event))
    }
  }
}

fn ten_million_events(what: Str, is_batched: Bool) -> Run {
  timer = Timer.start("{what}: 10,000,000 events and their report", time_limit)
  var run = Run.new(menu_of(1000))
  for block in 0..blocks {
    if block > 0 { run.next_block() }
    offer_block(edit run, is_batched)
  }

  last = blocks - 1
  report = run.report(0, last)
  each_line = LineReport { candidates: 50_000, accepted: 500, bypassed: 0, unique: 0 }
  is_right = (report.offered, report.accepted, report.bypassed) == (10_000_000, 100_000, 0)
    and report.lines == List.filled(1000, each_line)
    and (run.overlap(0, 4, 0, last), run.overlap(0, 5, 0, last)) == (500, 0)
  check_answer(what, is_right)
  timer.finish()
  run
}

// This takes well under a second. It would take minutes, if an event or a small batch went through
// the menu's lines.
fn wide_menu() {
  what = "a menu of 500,000 lines"
  var run = Run.new(menu_of(500_000))
  timer = Timer.start("{what}: 2,000,000 events", time_limit)
  for event in u64(0)..1_000_000 {
    _ = run.offer_event(event, [499_999, 7])
    _ = run.offer_events([Event { number: event, fired: [250_000] }])
    timer.check()
  }

  timer.finish()
  check_answer(what, run.report(0, 0).accepted == 20_000)
}

fn main() {
  stepped = ten_million_events("one by one", false)
  check_answer("batches against steps", ten_million_events("batches", true) == stepped)

  timer = Timer.start("that run's record, through JSON and replayed,", time_limit)
  replayed = Run.replay(stepped.menu, json.decode_strict<Record>(json.encode(stepped.record())))
  timer.finish()
  check_answer("the replay", replayed == stepped)

  wide_menu()
}
