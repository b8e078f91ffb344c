// Records that no run could have made, which neither replay nor reopen.

import prescale { EventTally, Kept, Menu, Record, Run, Tally }
import ./sample {
  accept, accepted_by, first_bypassed_in, jet, met, mu, run_of_single_offers, run_of_two_blocks,
  run_with_empty_block, six_event_run, three_lines_allowing_bypass, three_lines_banning_bypass,
  two_lines_allowing_bypass, two_lines_banning_bypass,
}

// Returns the reason, which has to be the same from both calls.
fn refusal_of(record: Record) -> Text {
  _ = Run.replay(three_lines_banning_bypass(), record) catch problem {
    expect Run.reopen(record) fails reason and reason == problem
    return "{problem}"
  }

  panic("it wasn't refused")
}

// The numbers of blocks.

test "a record with a block missing is refused" {
  var record = run_of_single_offers(two_lines_banning_bypass(3, 2)).record()
  _ = record.lines[jet].blocks.pop()
  expect Run.replay(two_lines_banning_bypass(3, 2), record) fails :block_counts_differ(jet, 2, 1)
  for edit line in record.lines { line.blocks.clear() }
  expect Run.replay(two_lines_banning_bypass(3, 2), record) fails :wrong_block_count(mu)
}

test "a line with no blocks is refused as a replay refuses it" {
  var record = six_event_run().record()
  line = each(mu, jet, met)
  record.lines[line].blocks.clear()
  expect Run.reopen(record) fails :wrong_block_count(line)

  // The menu's faults come first, since a replay can't begin without one.
  record.lines[met].name = "mu"
  expect Run.reopen(record) fails :duplicate_name("mu")
}

// A record of two blocks, with each line's last block taken off or repeated to make that many.
fn record_with_blocks(counts: [Size]) -> Record {
  var record = run_with_empty_block().record()
  for number, edit line in record.lines {
    line.blocks.push(line.blocks[1])
    line.blocks.truncate(counts[number])
  }

  record
}

fn refusal_with_blocks(counts: [Size]) -> Text { refusal_of(record_with_blocks(counts)) }

test refusal_with_blocks {
  [1, 2, 2] => "in the record, line 0 has 1 block and line 1 has 2"
  [3, 2, 2] => "in the record, line 0 has 3 blocks and line 1 has 2"
  [2, 1, 2] => "in the record, line 0 has 2 blocks and line 1 has 1"
  [1, 1, 2] => "in the record, line 0 has 1 block and line 2 has 2"
  [2, 1, 0] => "in the record, line 0 has 2 blocks and line 1 has 1"
  [2, 0, 2] => "the record of line 1 has the wrong number of blocks"
  [0, 2, 2] => "the record of line 0 has the wrong number of blocks"
}

test "a record needs whole events for each of its blocks, and no more" {
  menu = three_lines_allowing_bypass()
  var record = run_of_two_blocks(menu).record()
  tallies = each(0, 1, 3)
  record.event_tallies.push(EventTally.new())
  record.event_tallies.truncate(tallies)
  expect Run.replay(menu, record) fails :wrong_event_tally_count(2, tallies)
}

test "a record whose lines have all lost a block is refused, until its whole events lose it too" {
  var record = record_with_blocks([1, 1, 1])
  expect refusal_of(record) == "the record has whole events for 2 blocks, and not 1"
  _ = record.event_tallies.pop()
  expect Run.reopen(record) == six_event_run()
}

// A line's tallies.

type TallyDamage = lost_event | extra_event | flipped_flag | more_candidates

test "a tally that no counter could have made is refused" {
  menu = two_lines_allowing_bypass(bypassed: ["mu"])
  var record = run_of_single_offers(menu).record()
  line = each(mu, jet)
  block = each(0, 1)
  edit tally = record.lines[line].blocks[block]
  var kept = copy tally.kept
  match each(TallyDamage.all) {
    :lost_event => _ = kept.pop()
    :extra_event => kept.push(accept(99))
    :flipped_flag => kept[0].is_bypassed = not kept[0].is_bypassed
    :more_candidates => tally.candidates += tally.prescale
  }

  tally = Tally.new(tally.prescale, tally.candidates, kept)
  expect Run.replay(menu, record) fails :impossible_tally(line, block)
}

test "a tally that no counter could have made doesn't reopen" {
  var record = six_event_run().record()
  expect record.lines[jet].blocks[0].candidates == 4
  record.lines[jet].blocks[0].candidates = 6
  expect Run.reopen(record) fails :impossible_tally(jet, 0)

  // A later line with no blocks doesn't hide it.
  record.lines[met].blocks.clear()
  expect Run.reopen(record) fails :impossible_tally(jet, 0)
}

test "editing a record's flag for bypass is no way in or out" {
  var record = run_of_two_blocks(three_lines_allowing_bypass(bypassed: each([], ["jet"]))).record()
  record.lines[jet].is_bypassed = not record.lines[jet].is_bypassed
  expect Run.reopen(record) fails :impossible_tally(jet, 0)
}

// Whole events.

test "a record is refused if an event is changed in a line's tally alone" {
  run = each(six_event_run(), run_of_two_blocks(three_lines_allowing_bypass()))
  var record = run.record()
  edit tally = record.lines[jet].blocks[0]
  var kept = copy tally.kept
  expect kept[0].event == 3
  kept[0].event = 33
  tally = Tally.new(tally.prescale, tally.candidates, kept)
  expect Run.replay(run.menu, record) fails :impossible_events(0)
  expect Run.reopen(record) fails :impossible_events(0)
}

type WholeEventDamage =
  | too_few_offered
  | other_number
  | flipped_flag
  | no_keeper
  | other_keeper
  | unknown_keeper
  | negative_keeper
  | repeated_keeper
  | keepers_out_of_order
  | repeated_event
  | events_out_of_order

test "whole events that no run could have kept are refused" {
  var record = run_of_two_blocks(three_lines_allowing_bypass()).record()

  // Event 2 was kept by mu, 3 by jet and met, and 6 by mu and met.
  var offered = record.event_tallies[0].offered, kept = copy record.event_tallies[0].kept
  match each(WholeEventDamage.all) {
    :too_few_offered => offered = 2
    :other_number => kept[0].event = 1
    :flipped_flag => kept[1].kept_by[0].is_bypassed = true
    :no_keeper => kept[0].kept_by.clear()
    :other_keeper => kept[0].kept_by.push(accepted_by(met))
    :unknown_keeper => kept[0].kept_by.push(accepted_by(3))
    :negative_keeper => kept[0].kept_by.insert(0, accepted_by(-1))
    :repeated_keeper => kept[0].kept_by.push(accepted_by(mu))
    :keepers_out_of_order => kept[1].kept_by.reverse()
    :repeated_event => kept.push(kept[2])
    :events_out_of_order => kept.swap(1, 2)
  }

  record.event_tallies[0] = EventTally.new(offered, kept)
  expect Run.replay(three_lines_allowing_bypass(), record) fails :impossible_events(0)
}

test "a whole event that's moved to another block is refused" {
  var record = run_of_two_blocks(three_lines_allowing_bypass()).record()
  var first = copy record.event_tallies[0].kept
  second = first.split_off(2) + record.event_tallies[1].kept
  record.event_tallies = [EventTally.new(6, first), EventTally.new(3, second)]
  expect Run.replay(three_lines_allowing_bypass(), record) fails :impossible_events(1)
}

test "two lines can't disagree on the order of two whole events" {
  menu = three_lines_allowing_bypass([1, 1, 1])
  var run = Run.new(menu)
  for event in u64(1)..=2 { _ = run.offer_event(event, [mu, jet]) }

  var record = run.record()
  edit tally = record.lines[jet].blocks[0]
  tally = Tally.new(1, 2, tally.kept.reversed())
  expect Run.replay(menu, record) fails :impossible_events(0)
}

// Several faults at once.

test "line 0's tallies are checked before the next line's number of blocks" {
  var record = run_with_empty_block().record()
  record.lines[mu].blocks.push(Tally.new(2, 2))
  expect refusal_of(record) == "line 0 can't have kept what the record says in block 2"
  record.lines[mu].blocks[2].candidates = 1
  expect refusal_of(record) == "in the record, line 0 has 3 blocks and line 1 has 2"
}

test "a line is checked against the menu after its number of blocks, and before the next line" {
  var jet_short = record_with_blocks([2, 1, 2]), met_short = record_with_blocks([2, 2, 1])
  jet_short.lines[jet].name = "tau"
  expect refusal_of(jet_short) == "in the record, line 0 has 2 blocks and line 1 has 1"

  met_short.lines[jet].name = "tau"
  expect Run.replay(three_lines_banning_bypass(), met_short) fails :differs_from_menu(jet)
  expect Run.reopen(met_short) fails reason
    and "{reason}" == "in the record, line 0 has 2 blocks and line 2 has 1"
}

type LineNumber = Int where 0 <= it < 3

type RecordDamage =
  | no_blocks(LineNumber)
  | extra_block(LineNumber)
  | more_candidates(LineNumber)
  | other_events(LineNumber)
  | flipped_bypass(LineNumber)
  | no_event_tallies
  | extra_event_tally

fn damage_record(edit record: Record, damage: RecordDamage) {
  match damage {
    :no_blocks(line) => record.lines[line].blocks.clear()
    :extra_block(line) => record.lines[line].blocks.push(Tally.new(1))
    :more_candidates(line) => {
      for edit tally in record.lines[line].blocks { tally.candidates += 1 }
    }
    :other_events(line) => {
      for edit tally in record.lines[line].blocks {
        kept = tally.kept.map(each => Kept { ..each, event: 99 })
        tally = Tally.new(tally.prescale, tally.candidates, kept)
      }
    }
    :flipped_bypass(line) => record.lines[line].is_bypassed = not record.lines[line].is_bypassed
    :no_event_tallies => record.event_tallies.clear()
    :extra_event_tally => record.event_tallies.push(EventTally.new())
  }
}

// The menu that a caller would type in for a record of the three lines.
fn menu_for(record: Record) -> Menu {
  three_lines_allowing_bypass(
    record.lines.map(line => if line.blocks.is_empty() { 1 } else { line.blocks[0].prescale }),
    record.lines.filter(line => line.is_bypassed).map(line => line.name),
  )
}

fn all_damages() -> List<RecordDamage> {
  var damages: List<RecordDamage> = [:no_event_tallies, :extra_event_tally]
  for line in [mu, jet, met] {
    damages.extend([
      :no_blocks(line),
      :extra_block(line),
      :more_candidates(line),
      :other_events(line),
      :flipped_bypass(line),
    ])
  }

  damages
}

fn expect_reopens_as_it_replays(record: Record) {
  replayed = Run.replay(menu_for(record), record) catch problem {
    expect Run.reopen(record) fails reason and reason == problem
    return
  }

  if replayed.menu.bypassed.is_empty() {
    expect Run.reopen(record).lines == replayed.lines and Run.reopen(record).record() == record
  } else {
    expect Run.reopen(record) fails :calibration_record(first_bypassed_in(replayed.menu))
  }
}

test "a record with up to three faults is refused for the one that a replay names" {
  sound = run_of_two_blocks(three_lines_allowing_bypass(bypassed: each([], ["jet"]))).record()
  damages = all_damages()
  for first in damages {
    for second in damages {
      for third in damages {
        var record = copy sound
        for damage in [first, second, third] {
          damage_record(edit record, damage)
          expect_reopens_as_it_replays(record)
        }
      }
    }
  }
}
