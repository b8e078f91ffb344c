// Reopening a run from its record alone. The refusals that it shares with a replay are in
// record_damage.tests.

import json
import prescale { Decision, Menu, MenuLine, Record, Run }
import ./sample {
  accepted_by, counts_in, first_bypassed_in, jet, met, mu, run_of_two_blocks, six_event_run,
  three_lines_allowing_bypass,
}

// Ends in block 1, where jet has a new prescale and mu has one waiting.
fn run_with_waiting_prescale() -> Run {
  var run = six_event_run()
  run.schedule([2, 5, 1])
  run.next_block()
  for event in u64(7)..=9 { _ = run.offer(jet, event) }
  run.schedule([4, 5, 1])
  _ = run.offer(mu, 10)
  run
}

test "a saved record reopens to an equal run, which can go on" {
  var run = Run.reopen(json.decode_strict<Record>(json.encode(six_event_run().record())))
  expect run == six_event_run()
  expect run.menu.line_number("jet") == 1
  expect counts_in(run, 0) == (6, 3, 0)
  expect run.report(0, 0).lines.map(line => line.unique) == [1, 0, 0]
  expect run.offer_event(7, [mu, jet]).verdict() == :vetoed
  expect run.offer_event(8, [mu, jet]).kept_by == [accepted_by(mu), accepted_by(jet)]
}

test "a reopened run has its open block, its counters and its waiting prescales" {
  var run = Run.reopen(run_with_waiting_prescale().record())
  expect run.block == 1
  expect run.menu.lines.map(line => line.prescale) == [2, 3, 1]
  expect run.offer(mu, 11) == :accepted

  run.next_block()
  expect run.offer_event(12, [mu, jet]).verdict() == :vetoed
  expect run.offer_event(13, [mu, jet]) == Decision { event: 13, kept_by: [accepted_by(jet)] }
  expect run.offer_event(14, [mu, jet]).verdict() == :vetoed
  expect run.offer_event(15, [mu, jet]) == Decision { event: 15, kept_by: [accepted_by(mu)] }

  report = run.report(0, 2)
  expect (report.offered, report.accepted) == (10, 5)
  expect report.lines.map(line => line.candidates) == [10, 11, 2]
  expect report.lines.map(line => line.accepted) == [4, 2, 2]
  expect report.lines.map(line => line.unique) == [2, 1, 0]
}

test "a reopened run's menu starts a fresh run as the first one started" {
  fresh = six_event_run(Run.reopen(run_with_waiting_prescale().record()).menu)
  expect fresh == six_event_run()
}

test "a record's lines have to make a menu" {
  expect Run.reopen(json.decode_strict<Record>(`{"lines":[]}`)) fails :no_lines

  var record = six_event_run().record()
  record.lines[met].name = "mu"
  expect Run.reopen(record) fails :duplicate_name("mu")
  record.lines[met].name = "tau"
  expect Run.reopen(record).menu.line_number("tau") == 2
}

test "names that differ only in case, or are empty, make a menu that reopens" {
  names: List<Text> = ["jet", "Jet", ""]
  menu = Menu.new(names.map(name => MenuLine { name, prescale: 1 }))
  expect names.map(name => menu.line_number(name)) == [0, 1, 2]
  expect menu.line_number("JET") fails reason and "{reason}" == "no trigger line is named JET"

  run = Run.new(menu)
  expect Run.reopen(json.decode_strict<Record>(json.encode(run.record()))) == run
}

test "a calibration record doesn't reopen, even if it has flagged nothing yet" {
  menu = three_lines_allowing_bypass(bypassed: each(["mu"], ["jet"], ["met"], ["met", "mu", "jet"]))
  first = first_bypassed_in(menu)
  expect Run.reopen(run_of_two_blocks(menu).record()) fails :calibration_record(first)
  expect Run.reopen(Run.new(menu).record()) fails :calibration_record(first)
}

test "a calibration record's refusal says what it is, and what it needs" {
  menu = three_lines_allowing_bypass(bypassed: each(["jet"], ["met", "jet"]))
  expect Run.reopen(six_event_run(menu).record()) fails reason
    and "{reason}"
      == "this is a calibration record, whose first bypassed line is line 1,"
        + " and it needs a replay under a menu that bypasses the same lines"
}

test "a damaged calibration record is refused for its damage" {
  var record = six_event_run(three_lines_allowing_bypass(bypassed: ["jet"])).record()
  record.lines[jet].blocks[0].candidates = 9
  expect Run.reopen(record) fails :impossible_tally(jet, 0)
}

test "a reopened run's menu bans bypass, though the saved run's allowed it" {
  saved = run_of_two_blocks(three_lines_allowing_bypass())
  reopened = Run.reopen(saved.record())
  expect saved.menu.allows_bypass and reopened.record() == saved.record()
  expect reopened.menu.with_bypass(["jet"]) fails :bypass_banned
}
