// A record in Stet's binary format, by itself and inside a type of the caller's.

import bytes { Bytes }
import codec
import prescale { Menu, MenuLine, Record, Run, SavedEventTally, SavedLine, SavedRecord }
import ./sample {
  accept, counts_in, jet, numbered, one_line_run, run_with_empty_block, six_event_run,
  three_lines_allowing_bypass, three_lines_banning_bypass,
}

data Save is Bytes { record: Record }

fn load(hex: Str) -> Record? { (try bytes.try_decode<Save>(try codec.from_hex(hex))).record }

fn save(record: Record) -> Text { codec.hex(bytes.encode(Save { record })) }

// Version 1 of the format has no whole events, and so has neither `version` nor `event_tallies`.
// The tests call a record in that format old, and those two fields new.
const old_bytes = "81fc0181d8c7a104430edf30d83cceb700436a6574036183631f312838af0305a102430eaf2e0003"

test "an old binary record loads as a run with no whole events" {
  menu = Menu.new([MenuLine { name: "jet", prescale: 3 }])
  var rerun = Run.new(menu)
  _ = rerun.offer_batch(0, [1, 2, 3, 4, 5])

  var run = Run.replay(menu, load(old_bytes) else panic("it didn't load"))
  expect run == rerun and counts_in(run, 0) == (0, 0, 0)
  expect run.offer_event(6, [0]).verdict() == :accepted
}

data Saves is Bytes { records: List<Record> }
data OldSaves is Bytes { records: List<SavedRecord> }

// It was written as a table, which Stet doesn't read into a type that has a stand-in.
test "an old binary list of records loads through their saved forms" {
  hex = "81b692a101d8c7a104430edf30d83cceb700436a6574036183631f312838af0305a102430eaf2e0003"
  saved = codec.from_hex(hex) else panic("it isn't hex")
  expect bytes.try_decode<Saves>(saved) is none

  loaded = bytes.try_decode<OldSaves>(saved) else panic("it didn't load")
  expect loaded.records.map(each => Record.from_stand_in(each)) == [load(old_bytes)]
}

test "a binary record reopens with its whole events" {
  expect Run.reopen(load(save(run_with_empty_block().record())) else panic("it didn't load"))
    == run_with_empty_block()
}

test "a binary calibration record needs its calibration menu" {
  run = six_event_run(three_lines_allowing_bypass(bypassed: ["jet"]))

  record = load(save(run.record())) else panic("it didn't load")
  expect record == run.record()
  expect Run.replay(run.menu, record) == run
  expect Run.replay(three_lines_banning_bypass(), record) fails :differs_from_menu(jet)
  expect Run.reopen(record) fails :calibration_record(jet)
}

test "any record reads back from inside a caller's type" (record: Record) {
  expect load(save(record)) == record
}

// Files like this one now exist, so any later version has to read it.
test "a record's bytes" {
  saved = "81fc0183d8c7e6e8c7f3a304430edf30d83cceb700426d7502a203631f312838af0204a202430eaf2e0002"
    + "000602006000436a657403a203631f312838af0304a102430eaf2e000303006000436d657401a203631f312838"
    + "af0102a202430eaf2e00030006010060610261a20238afc1f6a302af2e71a302a102fc01430e000003a202fc01"
    + "430e0100020006a202fc01430e00000200066000"
  expect load(saved) == run_with_empty_block().record()
  for size in 0..saved.size by 2 { expect load(saved[..size]) is none }
}

test "a record's bytes, when it's saved by itself, reopen to a run that can go on" {
  hex =
    "83d8c7e6e8c7f3a104430edf30d83cceb700436a657405a103631f312838af0202a102430eaf2e0002610261a102"
      + "38afc1f6a102af2e71a302a102fc01430e000001"
  saved = bytes.encode(one_line_run().record())
  expect codec.hex(saved) == hex

  var run = Run.reopen(bytes.try_decode<Record>(saved) else panic("it didn't load"))
  expect run == one_line_run()
  run.next_block()
  expect run.offer_batch(0, numbered(3, 8)) == [accept(7)]
}

// A record's fields, of which a test can leave some out.
data Fields is Bytes {
  version: Int??,
  lines: List<SavedLine>,
  event_tallies: List<SavedEventTally>??,
}

test "a binary record that has lost one of its new fields can't pass for an old one" {
  whole =
    bytes.try_decode<Fields>(bytes.encode(six_event_run().record())) else panic("it didn't load")
  expect bytes.try_decode<Record>(bytes.encode(whole)) == six_event_run().record()

  damaged = each(
    Fields { ..whole, version: none },
    Fields { ..whole, event_tallies: none },
    Fields { ..whole, version: some(none), event_tallies: some(none) },
  )

  expect bytes.try_decode<Record>(bytes.encode(damaged)) is none
}
