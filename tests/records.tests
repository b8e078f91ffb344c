// Whole events in the record, and records from before there were any.

import json
import prescale { EventTally, Menu, MenuLine, Record, Run }
import ./sample { counts_in, jet, mu, run_of_two_blocks, three_lines }

test "a record with whole events replays to an equal run, which can go on" {
  menu = three_lines(bypassed: each([], ["jet"]))
  var run = run_of_two_blocks(menu)
  var replayed = Run.replay(menu, json.decode_strict<Record>(json.encode(run.record())))
  expect replayed == run
  expect replayed.offer_event(8, [mu, jet]) == run.offer_event(8, [mu, jet]) and replayed == run
}

const old_json = `{"lines":[{"name":"jet","is_bypassed":false,"blocks":[{"prescale":3,`
  + `"candidates":5,"kept":[{"event":3,"is_bypassed":false}]}],"next_prescale":3}]}`

test "an old record loads as a run with no whole events" {
  menu = Menu.new([MenuLine { name: "jet", prescale: 3 }])
  var run = Run.replay(menu, json.decode_strict<Record>(old_json))
  expect counts_in(run, 0) == (0, 0, 0)
  expect (run.lines[0].current.candidates, run.lines[0].current.accepted()) == (5, 1)
  expect run.offer_event(6, [0]).verdict() == :accepted
}

test "an old record of several blocks equals the record of its rerun" {
  var run = Run.new(three_lines())
  for _ in 0..3 {
    _ = run.offer_batch(jet, [1, 2, 3, 4])
    run.next_block()
  }

  saved = json.object().put("lines", run.record().lines).finish()
  expect json.decode_strict<Record>(saved) == run.record()
}

test "a new record that has lost one of its new fields can't pass for an old one" {
  saved = json.encode(run_of_two_blocks(three_lines()).record())
  (before_tallies, _) = saved.cut_text(`,"event_tallies"`)
  damaged = each(
    before_tallies + "}",
    before_tallies + `,"event_tallies":null}`,
    saved.replace(`"version":2,`, ""),
    saved.replace(`"version":2`, `"version":3`),
  )

  expect json.decode_strict<Record>(damaged) fails e
    and "{e}" == "must have both version 2 and event_tallies, or neither"
  expect json.try_decode<Record>(damaged) is none
}

test "a record needs whole events for each of its blocks, and no more" {
  var record = run_of_two_blocks(three_lines()).record()
  tallies = each(0, 1, 3)
  record.event_tallies.push(EventTally.new())
  record.event_tallies.truncate(tallies)
  expect Run.replay(three_lines(), record) fails :wrong_event_tally_count(2, tallies)
}
