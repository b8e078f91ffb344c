// A record's parts, saved without the record, inside a type of the caller's.

import bytes { Bytes }
import json { Json }
import prescale { EventTally, LineRecord, Tally }
import ./sample { one_line_run }

data Parts is Json, Bytes { tally: Tally, events: EventTally, line: LineRecord }

fn parts() -> Parts {
  run = one_line_run()
  Parts { tally: run.lines[0].current, events: run.event_tallies[0], line: run.record().lines[0] }
}

test "a record's parts read back from JSON and from binary" {
  expect json.decode_strict<Parts>(json.encode(parts())) == parts()
  expect bytes.try_decode<Parts>(bytes.encode(parts())) == parts()
}

test "the JSON of a record's parts" {
  tally = `{"prescale":2,"candidates":2,"kept":[{"event":2,"is_bypassed":false}]}`
  events = `{"offered":1,"kept":[{"event":2,"kept_by":[{"line":0,"is_bypassed":false}]}]}`
  line = `{"name":"jet","is_bypassed":false,"blocks":[` + tally + `],"next_prescale":5}`
  expect json.encode(parts())
    == `{"tally":` + tally + `,"events":` + events + `,"line":` + line + "}"
}
