// Whole events in the record, and records from before there were any.

import json
import prescale { EventTally, Menu, MenuLine, Record, Run, Tally }
import ./sample {
  accepted_by, counts_in, jet, met, mu, run_of_two_blocks, six_event_run,
  three_lines_allowing_bypass,
}

test "a record with whole events replays to an equal run, which can go on" {
  menu = three_lines_allowing_bypass(bypassed: each([], ["jet"]))
  var run = run_of_two_blocks(menu)
  var replayed = Run.replay(menu, json.decode_strict<Record>(json.encode(run.record())))
  expect replayed == run
  expect replayed.offer_event(8, [mu, jet]) == run.offer_event(8, [mu, jet]) and replayed == run
}

const old_json = `{"lines":[{"name":"jet","is_bypassed":false,"blocks":[{"prescale":3,`
  + `"candidates":5,"kept":[{"event":3,"is_bypassed":false}]}],"next_prescale":3}]}`

test "an old record loads as a run with no whole events" {
  menu = Menu.new([MenuLine { name: "jet", prescale: 3 }])
  var run = Run.replay(menu, json.decode_strict<Record>(old_json))
  expect counts_in(run, 0) == (0, 0, 0)
  expect (run.lines[0].current.candidates, run.lines[0].current.accepted()) == (5, 1)
  expect run.offer_event(6, [0]).verdict() == :accepted
}

test "an old record of several blocks equals the record of its rerun" {
  var run = Run.new(three_lines_allowing_bypass())
  for _ in 0..3 {
    _ = run.offer_batch(jet, [1, 2, 3, 4])
    run.next_block()
  }

  saved = json.object().put("lines", run.record().lines).finish()
  expect json.decode_strict<Record>(saved) == run.record()
}

test "a new record that has lost one of its new fields can't pass for an old one" {
  saved = json.encode(run_of_two_blocks(three_lines_allowing_bypass()).record())
  (before_tallies, _) = saved.cut_text(`,"event_tallies"`)
  damaged = each(
    before_tallies + "}",
    before_tallies + `,"event_tallies":null}`,
    saved.replace(`"version":2,`, ""),
    saved.replace(`"version":2`, `"version":3`),
  )

  expect json.decode_strict<Record>(damaged) fails e
    and "{e}" == "must have both version 2 and event_tallies, or neither"
  expect json.try_decode<Record>(damaged) is none
}

test "a null in either of the new fields doesn't make a record an old one" {
  lines = `"lines":` + json.encode(six_event_run().record().lines)
  fields = each(`"event_tallies":null`, `"version":null`, `"version":null,"event_tallies":null`)
  expect json.decode_strict<Record>("\{{lines},{fields}}") fails e
    and "{e}" == "must have both version 2 and event_tallies, or neither"

  old_report = Run.reopen(json.decode_strict<Record>("\{{lines}}")).report(0, 0)
  expect old_report.offered == 0
  expect (old_report.lines[jet].candidates, old_report.lines[jet].accepted) == (4, 1)

  report =
    Run.reopen(json.decode_strict<Record>(json.encode(six_event_run().record()))).report(0, 0)
  expect (report.accepted, report.offered) == (3, 6)
}

type Fate = intact | missing | null

// It takes the fields' names from the JSON, so it also covers one that's added later.
test "whatever fields are missing or null, only a whole record or its lines alone load" (
  record: Record,
) {
  saved = json.parse(json.encode(record))
  var damaged = saved.tree()
  for field in saved.root().entries() {
    match each(Fate.all) {
      :intact => {}
      :missing => _ = damaged.remove(field.name)
      :null => _ = damaged.put(field.name, :null)
    }
  }

  text = damaged.json()
  expected: Record? = if text == json.encode(record) {
    record
  } else if text == json.object().put("lines", record.lines).finish() {
    Record.of_lines(record.lines)
  } else {
    none
  }

  expect json.try_decode<Record>(text) == expected
  expect (json.decode<Record>(text) catch _ { none }) == expected
  expect (json.decode_strict<Record>(text) catch _ { none }) == expected
}

test "a record needs whole events for each of its blocks, and no more" {
  var record = run_of_two_blocks(three_lines_allowing_bypass()).record()
  tallies = each(0, 1, 3)
  record.event_tallies.push(EventTally.new())
  record.event_tallies.truncate(tallies)
  expect Run.replay(three_lines_allowing_bypass(), record) fails :wrong_event_tally_count(
    2,
    tallies,
  )
}

test "a record is refused if an event is changed in a line's tally alone" {
  var record = run_of_two_blocks(three_lines_allowing_bypass()).record()
  edit tally = record.lines[jet].blocks[0]
  var kept = copy tally.kept
  expect kept[0].event == 3
  kept[0].event = 33
  tally = Tally.new(tally.prescale, tally.candidates, kept)
  expect Run.replay(three_lines_allowing_bypass(), record) fails :impossible_events(0)
}

type Damage =
  | too_few_offered
  | other_number
  | flipped_flag
  | no_keeper
  | other_keeper
  | unknown_keeper
  | negative_keeper
  | repeated_keeper
  | keepers_out_of_order
  | repeated_event
  | events_out_of_order

test "whole events that no run could have kept are refused" {
  var record = run_of_two_blocks(three_lines_allowing_bypass()).record()

  // Event 2 was kept by mu, 3 by jet and met, and 6 by mu and met.
  var offered = record.event_tallies[0].offered, kept = copy record.event_tallies[0].kept
  match each(Damage.all) {
    :too_few_offered => offered = 2
    :other_number => kept[0].event = 1
    :flipped_flag => kept[1].kept_by[0].is_bypassed = true
    :no_keeper => kept[0].kept_by.clear()
    :other_keeper => kept[0].kept_by.push(accepted_by(met))
    :unknown_keeper => kept[0].kept_by.push(accepted_by(3))
    :negative_keeper => kept[0].kept_by.insert(0, accepted_by(-1))
    :repeated_keeper => kept[0].kept_by.push(accepted_by(mu))
    :keepers_out_of_order => kept[1].kept_by.reverse()
    :repeated_event => kept.push(kept[2])
    :events_out_of_order => kept.swap(1, 2)
  }

  record.event_tallies[0] = EventTally.new(offered, kept)
  expect Run.replay(three_lines_allowing_bypass(), record) fails :impossible_events(0)
}

test "a whole event that's moved to another block is refused" {
  var record = run_of_two_blocks(three_lines_allowing_bypass()).record()
  var first = copy record.event_tallies[0].kept
  second = first.split_off(2) + record.event_tallies[1].kept
  record.event_tallies = [EventTally.new(6, first), EventTally.new(3, second)]
  expect Run.replay(three_lines_allowing_bypass(), record) fails :impossible_events(1)
}

test "two lines can't disagree on the order of two whole events" {
  menu = three_lines_allowing_bypass([1, 1, 1])
  var run = Run.new(menu)
  for event in u64(1)..=2 { _ = run.offer_event(event, [mu, jet]) }

  var record = run.record()
  edit tally = record.lines[jet].blocks[0]
  tally = Tally.new(1, 2, tally.kept.reversed())
  expect Run.replay(menu, record) fails :impossible_events(0)
}

test "a record replays though single offers and whole events share their numbers" {
  menu = three_lines_allowing_bypass([1, 2, 1], ["jet"])
  var run = Run.new(menu)
  for _ in 0..3 {
    _ = run.offer_batch(jet, [5, 5, 6])
    _ = run.offer_event(5, [mu, jet])
    _ = run.offer(mu, 5)
  }

  expect Run.replay(menu, run.record()) == run
}
