// A record as JSON: what is written, and what loads.

import json
import prescale { Menu, MenuLine, Record, Run }
import ./sample {
  counts_in, jet, mu, run_of_single_offers, run_of_two_blocks, six_event_run,
  three_lines_allowing_bypass, two_lines_allowing_bypass, two_lines_banning_bypass,
}

test "a record's JSON" {
  var run = Run.new(Menu.new([MenuLine { name: "muon", prescale: 2 }]))
  _ = run.offer_batch(0, [7, u64.max_value(), 9])
  _ = run.offer_event(10, [0])
  _ = run.offer_event(11, [])
  expect json.encode(run.record())
    == `{"version":2,"lines":[{"name":"muon","is_bypassed":false,"blocks":[`
      + `{"prescale":2,"candidates":4,"kept":[{"event":18446744073709551615,"is_bypassed":false},`
      + `{"event":10,"is_bypassed":false}]}],"next_prescale":2}],"event_tallies":[`
      + `{"offered":2,"kept":[{"event":10,"kept_by":[{"line":0,"is_bypassed":false}]}]}]}`
}

test "any record reads back as README.md says to read it" (record: Record) {
  expect json.decode_strict<Record>(json.encode(record)) == record
}

test "JSON with a prescale of 0 or a negative count isn't a record" {
  saved = json.encode(run_of_single_offers(two_lines_allowing_bypass()).record())
  damaged = each(
    saved.replace(`"prescale":4`, `"prescale":0`),
    saved.replace(`"next_prescale":4`, `"next_prescale":0`),
    saved.replace(`"candidates":4`, `"candidates":-4`),
  )

  expect json.try_decode<Record>(damaged) is none
  expect json.decode_strict<Record>(damaged) fails
}

test "JSON that has lost a block's count of candidates isn't a record" {
  var run = Run.new(two_lines_banning_bypass(5, 1))
  _ = run.offer_batch(mu, [1, 2, 3])
  damaged = json.encode(run.record()).replace(`"candidates":3,`, "")
  expect json.decode_strict<Record>(damaged) fails json.Error { cause: :missing, .. }
}

test "no field of a record is ever guessed" (drawn: Record) {
  // With plain names for the lines, each `":` in the JSON ends the name of a field.
  var record = copy drawn
  for edit line in record.lines { line.name = "mu" }

  saved = json.encode(record)
  for at in 0..saved.size {
    if not saved[at..].starts_with(`":`) { continue }

    // This reader skips a name that it doesn't know, so to misspell a field is to lose it.
    damaged = saved[..at] + "x" + saved[at..]

    // An old record lacks both of these, so the fault is in having one without the other.
    is_new_field = saved[..at].ends_with(`"version`) or saved[..at].ends_with(`"event_tallies`)
    expected: json.Cause = if is_new_field { :invalid } else { :missing }
    expect json.decode<Record>(damaged) fails json.Error { cause, .. } and cause == expected
  }
}

// Version 1 of the format has no whole events, and so has neither `version` nor `event_tallies`.
// The tests call a record in that format old, and those two fields new.
const old_json = `{"lines":[{"name":"jet","is_bypassed":false,"blocks":[{"prescale":3,`
  + `"candidates":5,"kept":[{"event":3,"is_bypassed":false}]}],"next_prescale":3}]}`

test "an old record loads as a run with no whole events" {
  menu = Menu.new([MenuLine { name: "jet", prescale: 3 }])
  var run = Run.replay(menu, json.decode_strict<Record>(old_json))
  expect counts_in(run, 0) == (0, 0, 0)
  expect (run.lines[0].current.candidates, run.lines[0].current.accepted()) == (5, 1)
  expect run.offer_event(6, [0]).verdict() == :accepted
}

test "an old record reopens as a run with no whole events" {
  var run = Run.reopen(json.decode_strict<Record>(old_json))
  expect run.menu.lines == [MenuLine { name: "jet", prescale: 3 }]
  expect counts_in(run, 0) == (0, 0, 0)
  expect run.offer_event(6, [0]).verdict() == :accepted
}

test "an old record of several blocks equals the record of its rerun" {
  var run = Run.new(three_lines_allowing_bypass())
  for _ in 0..3 {
    _ = run.offer_batch(jet, [1, 2, 3, 4])
    run.next_block()
  }

  saved = json.object().put("lines", run.record().lines).finish()
  expect json.decode_strict<Record>(saved) == run.record()
}

test "a new record that has lost one of its new fields can't pass for an old one" {
  saved = json.encode(run_of_two_blocks(three_lines_allowing_bypass()).record())
  (before_tallies, _) = saved.cut_text(`,"event_tallies"`)
  damaged = each(
    before_tallies + "}",
    before_tallies + `,"event_tallies":null}`,
    saved.replace(`"version":2,`, ""),
    saved.replace(`"version":2`, `"version":3`),
  )

  expect json.decode_strict<Record>(damaged) fails e
    and "{e}" == "must have both version 2 and event_tallies, or neither"
  expect json.try_decode<Record>(damaged) is none
}

test "a null in either of the new fields doesn't make a record an old one" {
  lines = `"lines":` + json.encode(six_event_run().record().lines)
  fields = each(`"event_tallies":null`, `"version":null`, `"version":null,"event_tallies":null`)
  expect json.decode_strict<Record>("\{{lines},{fields}}") fails e
    and "{e}" == "must have both version 2 and event_tallies, or neither"

  old_report = Run.reopen(json.decode_strict<Record>("\{{lines}}")).report(0, 0)
  expect old_report.offered == 0
  expect (old_report.lines[jet].candidates, old_report.lines[jet].accepted) == (4, 1)

  report =
    Run.reopen(json.decode_strict<Record>(json.encode(six_event_run().record()))).report(0, 0)
  expect (report.accepted, report.offered) == (3, 6)
}

type Fate = intact | missing | null

// It takes the fields' names from the JSON, so it also covers one that's added later.
test "whatever fields are missing or null, only a whole record or its lines alone load" (
  record: Record,
) {
  saved = json.parse(json.encode(record))
  var damaged = saved.tree()
  for field in saved.root().entries() {
    match each(Fate.all) {
      :intact => {}
      :missing => _ = damaged.remove(field.name)
      :null => _ = damaged.put(field.name, :null)
    }
  }

  text = damaged.json()
  expected: Record? = if text == json.encode(record) {
    record
  } else if text == json.object().put("lines", record.lines).finish() {
    Record.of_lines(record.lines)
  } else {
    none
  }

  expect json.try_decode<Record>(text) == expected
  expect (json.decode<Record>(text) catch _ { none }) == expected
  expect (json.decode_strict<Record>(text) catch _ { none }) == expected
}
