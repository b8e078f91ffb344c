// Reopening a run from its record alone.

import json
import prescale { Decision, EventTally, Kept, Menu, MenuLine, Record, Run, Tally }
import ./sample {
  accepted_by, counts_in, jet, met, mu, run_of_two_blocks, run_with_empty_block, six_event_run,
  three_lines_allowing_bypass,
}

// Ends in block 1, where jet has a new prescale and mu has one waiting.
fn run_with_waiting_prescale() -> Run {
  var run = six_event_run()
  run.schedule([2, 5, 1])
  run.next_block()
  for event in u64(7)..=9 { _ = run.offer(jet, event) }
  run.schedule([4, 5, 1])
  _ = run.offer(mu, 10)
  run
}

test "a saved record reopens to an equal run, which can go on" {
  var run = Run.reopen(json.decode_strict<Record>(json.encode(six_event_run().record())))
  expect run == six_event_run()
  expect run.menu.line_number("jet") == 1
  expect counts_in(run, 0) == (6, 3, 0)
  expect run.report(0, 0).lines.map(line => line.unique) == [1, 0, 0]
  expect run.offer_event(7, [mu, jet]).verdict() == :vetoed
  expect run.offer_event(8, [mu, jet]).kept_by == [accepted_by(mu), accepted_by(jet)]
}

test "a reopened run has its open block, its counters and its waiting prescales" {
  var run = Run.reopen(run_with_waiting_prescale().record())
  expect run.block == 1
  expect run.menu.lines.map(line => line.prescale) == [2, 3, 1]
  expect run.offer(mu, 11) == :accepted

  run.next_block()
  expect run.offer_event(12, [mu, jet]).verdict() == :vetoed
  expect run.offer_event(13, [mu, jet]) == Decision { event: 13, kept_by: [accepted_by(jet)] }
  expect run.offer_event(14, [mu, jet]).verdict() == :vetoed
  expect run.offer_event(15, [mu, jet]) == Decision { event: 15, kept_by: [accepted_by(mu)] }

  report = run.report(0, 2)
  expect (report.offered, report.accepted) == (10, 5)
  expect report.lines.map(line => line.candidates) == [10, 11, 2]
  expect report.lines.map(line => line.accepted) == [4, 2, 2]
  expect report.lines.map(line => line.unique) == [2, 1, 0]
}

test "a reopened run's menu starts a fresh run as the first one started" {
  fresh = six_event_run(Run.reopen(run_with_waiting_prescale().record()).menu)
  expect fresh == six_event_run()
}

test "an old record reopens as a run with no whole events" {
  saved = `{"lines":[{"name":"jet","is_bypassed":false,"blocks":[{"prescale":3,`
    + `"candidates":5,"kept":[{"event":3,"is_bypassed":false}]}],"next_prescale":3}]}`
  var run = Run.reopen(json.decode_strict<Record>(saved))
  expect run.menu.lines == [MenuLine { name: "jet", prescale: 3 }]
  expect counts_in(run, 0) == (0, 0, 0)
  expect run.offer_event(6, [0]).verdict() == :accepted
}

test "a record's lines have to make a menu" {
  expect Run.reopen(json.decode_strict<Record>(`{"lines":[]}`)) fails :no_lines

  var record = six_event_run().record()
  record.lines[met].name = "mu"
  expect Run.reopen(record) fails :duplicate_name("mu")
  record.lines[met].name = "tau"
  expect Run.reopen(record).menu.line_number("tau") == 2
}

test "a line with no blocks is refused as a replay refuses it" {
  var record = six_event_run().record()
  line = each(mu, jet, met)
  record.lines[line].blocks.clear()
  expect Run.reopen(record) fails :wrong_block_count(line)

  // The menu's faults come first, since a replay can't begin without one.
  record.lines[met].name = "mu"
  expect Run.reopen(record) fails :duplicate_name("mu")
}

// Returns the reason, which has to be the same from both calls.
fn refusal_of(record: Record) -> Text {
  _ = Run.replay(run_with_empty_block().menu, record) catch problem {
    expect Run.reopen(record) fails reason and reason == problem
    return "{problem}"
  }

  panic("it wasn't refused")
}

// A record of two blocks, with each line's last block taken off or repeated to make that many.
fn record_with_blocks(counts: [Size]) -> Record {
  var record = run_with_empty_block().record()
  for number, edit line in record.lines {
    line.blocks.push(line.blocks[1])
    line.blocks.truncate(counts[number])
  }

  record
}

fn refusal_with_blocks(counts: [Size]) -> Text { refusal_of(record_with_blocks(counts)) }

test refusal_with_blocks {
  [1, 2, 2] => "in the record, line 0 has 1 block and line 1 has 2"
  [3, 2, 2] => "in the record, line 0 has 3 blocks and line 1 has 2"
  [2, 1, 2] => "in the record, line 0 has 2 blocks and line 1 has 1"
  [1, 1, 2] => "in the record, line 0 has 1 block and line 2 has 2"
  [2, 1, 0] => "in the record, line 0 has 2 blocks and line 1 has 1"
  [2, 0, 2] => "the record of line 1 has the wrong number of blocks"
  [0, 2, 2] => "the record of line 0 has the wrong number of blocks"
}

test "a tally that no counter could have made doesn't reopen" {
  var record = six_event_run().record()
  expect record.lines[jet].blocks[0].candidates == 4
  record.lines[jet].blocks[0].candidates = 6
  expect Run.reopen(record) fails :impossible_tally(jet, 0)

  // A later line with no blocks doesn't hide it.
  record.lines[met].blocks.clear()
  expect Run.reopen(record) fails :impossible_tally(jet, 0)
}

test "whole events that contradict a line's tally don't reopen" {
  var record = six_event_run().record()
  edit tally = record.lines[jet].blocks[0]
  var kept = copy tally.kept
  expect kept[0].event == 3
  kept[0].event = 33
  tally = Tally.new(tally.prescale, tally.candidates, kept)
  expect Run.reopen(record) fails :impossible_events(0)
}

fn first_bypassed_in(menu: Menu) -> Int {
  menu.bypassed.map(name => menu.line_number(name)).min() else panic("no line is bypassed")
}

test "a calibration record doesn't reopen, even if it has flagged nothing yet" {
  menu = three_lines_allowing_bypass(bypassed: each(["mu"], ["jet"], ["met"], ["met", "mu", "jet"]))
  first = first_bypassed_in(menu)
  expect Run.reopen(run_of_two_blocks(menu).record()) fails :calibration_record(first)
  expect Run.reopen(Run.new(menu).record()) fails :calibration_record(first)
}

test "a calibration record's refusal says what it is, and what it needs" {
  menu = three_lines_allowing_bypass(bypassed: each(["jet"], ["met", "jet"]))
  expect Run.reopen(six_event_run(menu).record()) fails reason
    and "{reason}"
      == "this is a calibration record, whose first bypassed line is line 1,"
        + " and it needs a replay under a menu that bypasses the same lines"
}

test "a damaged calibration record is refused for its damage" {
  var record = six_event_run(three_lines_allowing_bypass(bypassed: ["jet"])).record()
  record.lines[jet].blocks[0].candidates = 9
  expect Run.reopen(record) fails :impossible_tally(jet, 0)
}

test "editing a record's flag for bypass is no way in or out" {
  var record = run_of_two_blocks(three_lines_allowing_bypass(bypassed: each([], ["jet"]))).record()
  record.lines[jet].is_bypassed = not record.lines[jet].is_bypassed
  expect Run.reopen(record) fails :impossible_tally(jet, 0)
}

test "a reopened run's menu bans bypass, though the saved run's allowed it" {
  saved = run_of_two_blocks(three_lines_allowing_bypass())
  reopened = Run.reopen(saved.record())
  expect saved.menu.allows_bypass and reopened.record() == saved.record()
  expect reopened.menu.with_bypass(["jet"]) fails :bypass_banned
}

type LineNumber = Int where 0 <= it < 3

type Damage =
  | no_blocks(LineNumber)
  | extra_block(LineNumber)
  | more_candidates(LineNumber)
  | other_events(LineNumber)
  | flipped_bypass(LineNumber)
  | no_event_tallies
  | extra_event_tally

fn damage_record(edit record: Record, damage: Damage) {
  match damage {
    :no_blocks(line) => record.lines[line].blocks.clear()
    :extra_block(line) => record.lines[line].blocks.push(Tally.new(1))
    :more_candidates(line) => {
      for edit tally in record.lines[line].blocks { tally.candidates += 1 }
    }
    :other_events(line) => {
      for edit tally in record.lines[line].blocks {
        kept = tally.kept.map(each => Kept { ..each, event: 99 })
        tally = Tally.new(tally.prescale, tally.candidates, kept)
      }
    }
    :flipped_bypass(line) => record.lines[line].is_bypassed = not record.lines[line].is_bypassed
    :no_event_tallies => record.event_tallies.clear()
    :extra_event_tally => record.event_tallies.push(EventTally.new())
  }
}

// The menu that a caller would type in for a record of the three lines.
fn menu_for(record: Record) -> Menu {
  three_lines_allowing_bypass(
    record.lines.map(line => if line.blocks.is_empty() { 1 } else { line.blocks[0].prescale }),
    record.lines.filter(line => line.is_bypassed).map(line => line.name),
  )
}

fn all_damages() -> List<Damage> {
  var damages: List<Damage> = [:no_event_tallies, :extra_event_tally]
  for line in [mu, jet, met] {
    damages.extend([
      :no_blocks(line),
      :extra_block(line),
      :more_candidates(line),
      :other_events(line),
      :flipped_bypass(line),
    ])
  }

  damages
}

fn expect_reopens_as_it_replays(record: Record) {
  replayed = Run.replay(menu_for(record), record) catch problem {
    expect Run.reopen(record) fails reason and reason == problem
    return
  }

  if replayed.menu.bypassed.is_empty() {
    expect Run.reopen(record).lines == replayed.lines and Run.reopen(record).record() == record
  } else {
    expect Run.reopen(record) fails :calibration_record(first_bypassed_in(replayed.menu))
  }
}

test "a record with up to three faults is refused for the one that a replay names" {
  sound = run_of_two_blocks(three_lines_allowing_bypass(bypassed: each([], ["jet"]))).record()
  damages = all_damages()
  for first in damages {
    for second in damages {
      for third in damages {
        var record = copy sound
        for damage in [first, second, third] {
          damage_record(edit record, damage)
          expect_reopens_as_it_replays(record)
        }
      }
    }
  }
}
