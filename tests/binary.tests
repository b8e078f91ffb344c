// Records in the standard binary format, inside a type of the caller's.

import bytes { Bytes }
import codec
import prescale { Menu, MenuLine, Record, Run }
import ./sample { counts_in, jet, offer_six, run_a, run_b, three_lines }

data Save is Bytes { record: Record }

fn load(hex: Str) -> Record? { (try bytes.try_decode<Save>(try codec.from_hex(hex))).record }

fn save(record: Record) -> Text { codec.hex(bytes.encode(Save { record })) }

// The package wrote this before there were whole events.
const old_bytes = "81fc0181d8c7a104430edf30d83cceb700436a6574036183631f312838af0305a102430eaf2e0003"

test "an old binary record loads as a run with no whole events" {
  menu = Menu.new([MenuLine { name: "jet", prescale: 3 }])
  var rerun = Run.new(menu)
  _ = rerun.offer_batch(0, [1, 2, 3, 4, 5])

  var run = Run.replay(menu, load(old_bytes) else panic("it didn't load"))
  expect run == rerun and counts_in(run, 0) == (0, 0, 0)
  expect run.offer_event(6, [0]).verdict() == :accepted
}

test "a binary record reopens with its whole events" {
  expect Run.reopen(load(save(run_b().record())) else panic("it didn't load")) == run_b()
}

test "a binary calibration record needs its calibration menu" {
  var run = Run.new(three_lines(bypassed: ["jet"]))
  _ = offer_six(edit run)

  record = load(save(run.record())) else panic("it didn't load")
  expect record == run.record()
  expect Run.replay(run.menu, record) == run
  expect Run.replay(run_a().menu, record) fails :differs_from_menu(jet)
  expect Run.reopen(record) fails :bypass_banned
}
