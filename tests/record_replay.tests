// Replaying a record under a menu. Refusals that need no menu are in record_damage.tests.

import json
import prescale { Record, Run, Tally }
import ./sample {
  accept, jet, mu, numbered, run_of_single_offers, run_of_two_blocks, six_event_run,
  three_lines_allowing_bypass, two_lines_allowing_bypass, two_lines_banning_bypass,
}

test "a record is saved as JSON, and replayed into a run that goes on as the first would" {
  menu = two_lines_allowing_bypass(bypassed: each([], ["mu"]))
  var run = run_of_single_offers(menu)
  var replayed = Run.replay(menu, json.decode_strict<Record>(json.encode(run.record())))
  expect replayed == run
  expect replayed.offer_batch(mu, numbered(10, 15)) == run.offer_batch(mu, numbered(10, 15))
}

test "a record with whole events replays to an equal run, which can go on" {
  menu = three_lines_allowing_bypass(bypassed: each([], ["jet"]))
  var run = run_of_two_blocks(menu)
  var replayed = Run.replay(menu, json.decode_strict<Record>(json.encode(run.record())))
  expect replayed == run
  expect replayed.offer_event(8, [mu, jet]) == run.offer_event(8, [mu, jet]) and replayed == run
}

test "a record replays though single offers and whole events share their numbers" {
  menu = three_lines_allowing_bypass([1, 2, 1], ["jet"])
  var run = Run.new(menu)
  for _ in 0..3 {
    _ = run.offer_batch(jet, [5, 5, 6])
    _ = run.offer_event(5, [mu, jet])
    _ = run.offer(mu, 5)
  }

  expect Run.replay(menu, run.record()) == run
}

test "menus that bypass the same lines in another order give equal records, but not equal runs" {
  first = six_event_run(three_lines_allowing_bypass(bypassed: ["mu", "jet"]))
  second = six_event_run(three_lines_allowing_bypass(bypassed: ["jet", "mu"]))
  expect first != second and first.record() == second.record()
  expect Run.replay(second.menu, first.record()) == second
  for run in [first, second] {
    report = run.report(0, 0)
    expect (report.accepted, report.bypassed) == (3, 2)
  }
}

test "a record of another menu is refused" {
  var record = run_of_single_offers(two_lines_banning_bypass(3, 2)).record()
  expect Run.replay(two_lines_banning_bypass(3, 5), record) fails :differs_from_menu(jet)
  record.lines[mu].name = "tau"
  expect Run.replay(two_lines_banning_bypass(3, 2), record) fails :differs_from_menu(mu)
  expect Run.replay(two_lines_banning_bypass(3, 2), Record.of_lines([])) fails :wrong_line_count(
    2,
    0,
  )
}

test "a calibration record can't be replayed under a production menu" {
  var record = run_of_single_offers(two_lines_allowing_bypass(bypassed: ["jet"])).record()
  expect Run.replay(two_lines_banning_bypass(3, 2), record) fails :differs_from_menu(jet)

  // Nor can it pass for a production record.
  record.lines[jet].is_bypassed = false
  expect Run.replay(two_lines_banning_bypass(3, 2), record) fails :impossible_tally(jet, 0)
}

type Alteration = event_number | vetoed_count | waiting_prescale | last_block

test "a change that leaves a record possible gets past a replay, and a rerun finds it" {
  menu = two_lines_banning_bypass(3, 2)
  var record = run_of_single_offers(menu).record()
  match each(Alteration.all) {
    :event_number => record.lines[jet].blocks[0] = Tally.new(2, 5, [accept(3), accept(4)])
    :vetoed_count => record.lines[jet].blocks[1].candidates += 1
    :waiting_prescale => record.lines[jet].next_prescale += 1
    :last_block => {
      for edit line in record.lines { _ = line.blocks.pop() }
      _ = record.event_tallies.pop()
    }
  }

  expect Run.replay(menu, record).record() == record
  expect run_of_single_offers(menu).record() != record
}
