// Feeds large streams through the package, checks what it keeps, and prints how long each took.

import json
import prescale { Menu, MenuLine, Prescale, Record, Run }

const batch_size = 1_000_000

// Each stream takes well under a second. The long run would take minutes, if a batch's time grew
// with the candidates that it vetoes.
const time_limit = 20s

data WrongAnswer { what: Text }
data TooSlow { what: Text }

fn one_line(prescale: Prescale) -> Menu {
  Menu.new([MenuLine { name: "jet", prescale }], allows_bypass: true)
}

// Offers the same million events in each block.
fn feed(what: Str, menu: Menu, blocks: Int, is_batched: Bool) -> Run {
  events = List.filled_by(batch_size, i => u64(i))
  var run = Run.new(menu)
  start = Clock.monotonic()
  for _ in 0..blocks {
    if is_batched {
      _ = run.offer_batch(0, events)
    } else {
      for event in events { _ = run.offer(0, event) }
    }

    run.next_block()
    if Clock.monotonic() - start > time_limit { fail TooSlow { what } }
  }

  candidates = blocks * batch_size
  Console.print("{what}: {candidates.with_commas()} candidates in {Clock.monotonic() - start}")
  accepted = run.lines[0].finished.sum(tally => tally.accepted())
  if accepted != candidates / menu.lines[0].prescale { fail WrongAnswer { what } }
  run
}

// Offers candidates until the line has accepted enough, as a caller who wants a sample would.
fn fill_sample(size: Int) {
  what = "a sample of {size.with_commas()}"
  var run = Run.new(one_line(10))
  start = Clock.monotonic()
  while run.lines[0].current.accepted() < size {
    _ = run.offer(0, 1)
    if Clock.monotonic() - start > time_limit { fail TooSlow { what } }
  }

  Console.print("{what} in {Clock.monotonic() - start}")
  if run.lines[0].current.candidates != size * 10 { fail WrongAnswer { what } }
}

fn main() {
  stepped = feed("one by one, prescale 997", one_line(997), 100, false)
  batched = feed("batches, prescale 997", one_line(997), 100, true)
  if batched != stepped { fail WrongAnswer { what: "batches against steps" } }

  _ = feed("a long run, prescale 99,991", one_line(99_991), 100_000, true)
  _ = feed("batches, prescale 1", one_line(1), 10, true)
  fill_sample(500_000)

  menu = one_line(997).with_bypass(["jet"])
  calibration = feed("batches, bypassed", menu, 2, true)
  start = Clock.monotonic()
  replayed = Run.replay(menu, json.decode_strict<Record>(json.encode(calibration.record())))
  Console.print("that run's record, through JSON and replayed, in {Clock.monotonic() - start}")
  if replayed != calibration { fail WrongAnswer { what: "the replay" } }
}
