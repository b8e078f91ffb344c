// Feeds large streams through the package, checks what it keeps, and prints how long each took.

import json
import prescale { Menu, MenuLine, Prescale, Record, Run }
import ./checks { Timer, check_answer }

const batch_size = 1_000_000

// Each stream takes well under a second. The long run would take minutes, if a batch's time grew
// with the candidates that it vetoes.
const time_limit = 20s

fn one_line(prescale: Prescale) -> Menu {
  Menu.new([MenuLine { name: "jet", prescale }], allows_bypass: true)
}

// Offers the same million events in each block.
fn feed(what: Str, menu: Menu, blocks: Int, is_batched: Bool) -> Run {
  events = List.filled_by(batch_size, i => u64(i))
  candidates = blocks * batch_size
  var run = Run.new(menu)
  timer = Timer.start("{what}: {candidates.with_commas()} candidates", time_limit)
  for _ in 0..blocks {
    if is_batched {
      _ = run.offer_batch(0, events)
    } else {
      for event in events { _ = run.offer(0, event) }
    }

    run.next_block()
    timer.check()
  }

  timer.finish()
  accepted = run.lines[0].finished.sum(tally => tally.accepted())
  check_answer(what, accepted == candidates / menu.lines[0].prescale)
  run
}

// Offers candidates until the line has accepted enough, as a caller who wants a sample would.
fn fill_sample(size: Int) {
  what = "a sample of {size.with_commas()}"
  var run = Run.new(one_line(10))
  timer = Timer.start(what, time_limit)
  while run.lines[0].current.accepted() < size {
    _ = run.offer(0, 1)
    timer.check()
  }

  timer.finish()
  check_answer(what, run.lines[0].current.candidates == size * 10)
}

fn main() {
  stepped = feed("one by one, prescale 997", one_line(997), 100, false)
  batched = feed("batches, prescale 997", one_line(997), 100, true)
  check_answer("batches against steps", batched == stepped)

  _ = feed("a long run, prescale 99,991", one_line(99_991), 100_000, true)
  _ = feed("batches, prescale 1", one_line(1), 10, true)
  fill_sample(500_000)

  menu = one_line(997).with_bypass(["jet"])
  calibration = feed("batches, bypassed", menu, 2, true)
  timer = Timer.start("that run's record, through JSON and replayed,", time_limit)
  replayed = Run.replay(menu, json.decode_strict<Record>(json.encode(calibration.record())))
  timer.finish()
  check_answer("the replay", replayed == calibration)
}
