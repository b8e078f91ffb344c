// Menus, single offers, batches, blocks, bypass and the words of each refusal. The tests of whole
// events, reports and records are in tests/.

import ./tests/sample {
  accept, jet, mu, numbered, two_lines_allowing_bypass, two_lines_banning_bypass,
}

fn new_run(mu_prescale: Prescale, jet_prescale: Prescale) -> Run {
  Run.new(two_lines_banning_bypass(mu_prescale, jet_prescale))
}

fn events_of(kept: [Kept]) -> List<u64> { kept.map(each => each.event) }

test "each line accepts every Nth of its own candidates" {
  var run = new_run(2, 3)
  for event in u64(1)..=12 {
    _ = run.offer(jet, event)
    if event % 2 == 1 { _ = run.offer(mu, event) }
  }

  expect events_of(run.lines[mu].current.kept) == [3, 7, 11]
  expect events_of(run.lines[jet].current.kept) == [3, 6, 9, 12]
  expect run.lines.map(line => line.current.candidates) == [6, 12]
}

test "an offer returns its verdict" {
  var run = new_run(2, 1)
  expect run.offer(mu, 7) == :vetoed
  expect run.offer(jet, 7) == :accepted
  expect run.offer(mu, 8) == :accepted
}

test "a line is found by its name" {
  menu = two_lines_banning_bypass(2, 3)
  expect menu.line_number("jet") == jet
  expect menu.line_number("tau") fails :unknown_name("tau")
}

test "a menu can't have two lines of one name" {
  lines = two_lines_banning_bypass(2, 3).lines + [MenuLine { name: "mu", prescale: 5 }]
  expect Menu.new(lines) fails :duplicate_name("mu")
}

expect Menu.new([]) fails :no_lines

test "an offer to an unknown line is refused" {
  var run = new_run(2, 3)
  line = each(-1, 2)
  expect run.offer(line, 7) fails :unknown_line(line)
  expect run == new_run(2, 3)
}

fn offer_range(edit run: Run, line: Int, first: u64, last: u64) {
  for event in first..=last { _ = run.offer(line, event) }
}

fn events_in_block(run: Run, line: Int, block: Int) -> List<u64> {
  events_of((run.lines[line].tally(block) else panic("no such block")).kept)
}

test "new prescales wait for the block boundary" {
  var run = new_run(2, 3)
  offer_range(edit run, mu, 1, 3)
  run.schedule([3, 3])
  offer_range(edit run, mu, 4, 9)
  run.next_block()
  offer_range(edit run, mu, 10, 16)

  expect events_in_block(run, mu, 0) == [2, 4, 6, 8]
  expect events_in_block(run, mu, 1) == [12, 15]
}

test "only a line whose prescale changes is reset" {
  var run = new_run(3, 3)
  for line in [mu, jet] { offer_range(edit run, line, 1, 2) }
  run.schedule([4, 3])
  run.next_block()
  expect run.lines.map(line => line.counter.value) == [0, 2]
}

test "a rare line accepts in the end, though no block has N candidates" {
  var run = new_run(5, 1)
  for event in u64(1)..=10 {
    expect (run.offer(mu, event) == :accepted) == (event == 5 or event == 10)
    run.next_block()
  }
}

test "a rare line never accepts, if its prescale changes before each Nth candidate" {
  var run = new_run(5, 1)
  for prescale in [6, 5, 6, 5] {
    expect run.offer_batch(mu, [1, 2, 3, 4]).is_empty()
    run.schedule([prescale, 1])
    run.next_block()
  }
}

test "the last set that's scheduled wins, and stays for later blocks" {
  var run = new_run(3, 3)
  offer_range(edit run, mu, 1, 2)
  run.schedule([7, 7])
  run.schedule([3, 5])
  run.next_block()
  run.next_block()
  expect run.lines.map(line => (line.counter.prescale, line.counter.value)) == [(3, 2), (5, 0)]
}

test "a set needs one prescale for each line" {
  var run = new_run(2, 3)
  expect run.schedule([5]) fails :wrong_prescale_count(2, 1)
  expect run.schedule([5, 5, 5]) fails :wrong_prescale_count(2, 3)
  expect run == new_run(2, 3)
}

test "each block has its own tally, even if it was empty" {
  var run = new_run(2, 3)
  run.next_block()
  offer_range(edit run, jet, 1, 4)

  line = run.lines[jet]
  expect run.block == 1
  expect line.tally(0) == Tally.new(3)
  expect line.tally(1) == Tally.new(3, 4, [accept(3)])
  expect line.tally(2) is none and line.tally(-1) is none
}

test "a batch returns what it kept, and the next one goes on counting" {
  var run = new_run(4, 1)
  expect events_of(run.offer_batch(mu, numbered(1, 10))) == [4, 8]
  expect run.offer_batch(mu, []).is_empty()
  expect run.offer_batch(mu, [11]).is_empty()
  expect events_of(run.offer_batch(mu, numbered(12, 16))) == [12, 16]
  expect events_in_block(run, mu, 0) == [4, 8, 12, 16]
}

test "a batch equals its candidates one by one, wherever it's split" {
  for prescale in 1..=5 {
    for split in 0..=12 {
      var batched = new_run(prescale, 1), stepped = new_run(prescale, 1)
      events = numbered(1, 12)
      kept = batched.offer_batch(mu, events[..split]) + batched.offer_batch(mu, events[split..])
      expect kept == stepped.offer_each(mu, events) and batched == stepped
    }
  }
}

test "event numbers may repeat, and come in any order" {
  var run = new_run(2, 1)
  largest = u64.max_value()
  expect events_of(run.offer_batch(mu, [9, largest, 5, 0, 0, 0])) == [largest, 0, 0]
}

test "the largest prescale vetoes a whole batch" {
  var run = new_run(Int.max_value(), 1)
  expect run.offer_batch(mu, numbered(1, 5)).is_empty() and run.lines[mu].counter.value == 5
}

test "even an empty batch needs a real line" {
  var run = new_run(2, 3)
  expect run.offer_batch(2, []) fails :unknown_line(2)
}

test "a bypassed line keeps everything, and flags what its prescale vetoes" {
  var run = Run.new(two_lines_allowing_bypass(bypassed: ["mu"]))
  expect run.offer(mu, 1) == :bypassed
  expect run.offer_batch(mu, [2, 3, 4]) == [
    Kept { event: 2, is_bypassed: true },
    Kept { event: 3, is_bypassed: false },
    Kept { event: 4, is_bypassed: true },
  ]

  tally = run.lines[mu].current
  expect (tally.candidates, tally.accepted(), tally.bypassed()) == (4, 1, 3)
}

test "bypassing one line leaves the others prescaled" {
  var run = Run.new(two_lines_allowing_bypass(bypassed: ["mu"]))
  expect run.offer(jet, 1) == :vetoed
  expect run.offer_batch(jet, [2, 3, 4]) == [accept(2), accept(4)]
}

test "without its flagged events, a calibration run is the production run" {
  var calibration = Run.new(two_lines_allowing_bypass(bypassed: ["mu"]))
  var production = Run.new(two_lines_allowing_bypass())
  for prescale in [3, 4, 4, 1, 2] {
    events = numbered(1, 7)
    unflagged = calibration.offer_batch(mu, events).filter(kept => not kept.is_bypassed)
    expect unflagged == production.offer_batch(mu, events)

    calibration.schedule([prescale, 2])
    calibration.next_block()
    production.schedule([prescale, 2])
    production.next_block()
  }
}

test "a menu bans bypass unless it allows it" {
  expect two_lines_banning_bypass(3, 2).with_bypass(["mu"]) fails :bypass_banned
  expect two_lines_banning_bypass(3, 2).with_bypass([]) fails :bypass_banned
}

test "a menu's bypass can be replaced, cleared and set again" {
  mu_only = two_lines_allowing_bypass(bypassed: ["mu"])
  jet_only = mu_only.with_bypass(["jet"])
  expect Run.new(jet_only).lines.map(line => line.is_bypassed) == [false, true]

  cleared = jet_only.with_bypass([])
  expect cleared == two_lines_allowing_bypass()
  expect cleared.with_bypass(["mu"]) == mu_only
}

test "a misspelled line isn't left prescaled without a word" {
  expect two_lines_allowing_bypass().with_bypass(["mu", "jets"]) fails :unknown_name("jets")
}

test "a block whose count is full refuses more, until the next block" {
  largest = Int.max_value()
  menu = two_lines_banning_bypass(largest, 1)
  var record = Run.new(menu).record()
  record.lines[mu].blocks[0].candidates = largest - 1

  var run = Run.replay(menu, record)
  expect run.offer_batch(mu, [1, 2]) fails :block_is_full(mu)
  expect run.offer(mu, 1) == :accepted
  expect run.offer(mu, 2) fails :block_is_full(mu)
  run.next_block()
  expect run.offer(mu, 2) == :vetoed
}

fn text_of(problem: Problem) -> Text { "{problem}" }

// Where a refusal has two numbers, they differ, so that one can't stand in for the other.
test text_of {
  :no_lines                      => "a run needs at least one trigger line"
  :duplicate_name("muon")        => "two trigger lines are named muon"
  :unknown_name("tau")           => "no trigger line is named tau"
  :unknown_line(-1)              => "there is no trigger line -1"
  :block_is_full(4)              => "trigger line 4 can't count that many candidates in one block"
  :wrong_prescale_count(2, 1)    => "1 prescale for 2 lines"
  :wrong_prescale_count(1, 3)    => "3 prescales for 1 line"
  :bypass_banned                 => "this menu bans bypassing the prescale veto"
  :wrong_line_count(2, 1)        => "the record has 1 line, and the menu has 2"
  :wrong_line_count(1, 3)        => "the record has 3 lines, and the menu has 1"
  :wrong_block_count(4)          => "the record of line 4 has the wrong number of blocks"
  :differs_from_menu(4)          => "the record of line 4 differs from the menu in its name, first prescale or bypass"
  :impossible_tally(4, 7)        => "line 4 can't have kept what the record says in block 7"
  :repeated_line(4)              => "an event names trigger line 4 twice"
  :too_many_events               => "the menu can't count that many whole events in one block"
  :wrong_event_tally_count(2, 1) => "the record has whole events for 1 block, and not 2"
  :impossible_events(7)          => "the menu can't have kept the whole events that the record says in block 7"
  :backward_range(7, 4)          => "blocks 7 to 4 run backward"
  :unknown_block(7)              => "block 7 hasn't begun"
  :sum_too_large                 => "a sum over those blocks is too large to count"
  :block_counts_differ(4, 1, 7)  => "in the record, line 0 has 1 block and line 4 has 7"
  :calibration_record(4)         => "this is a calibration record, whose first bypassed line is line 4, and it needs a replay under a menu that bypasses the same lines"
}
