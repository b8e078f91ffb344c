// The accept record, and the form in which it's saved. replay.stet gets a run back from one.

part of prescale

// All that a run has counted and kept. Two runs kept the same events if their records are equal.
//
// No field that's saved has a default, here or further in. A reader would use it in place of a lost
// count or flag, and a replay can't always tell.
pub data Record { lines: List<LineRecord>, event_tallies: List<EventTally> }

pub Record is Json, Bytes

// Makes the record of a run that had no whole events, such as one saved before there were any.
pub fn Record.of_lines(take lines: List<LineRecord>) -> Record {
  claim result.lines == lines and every tally in result.event_tallies { tally == EventTally.new() }
  claim if lines.size > 0 { result.event_tallies.size == lines[0].blocks.size }

  blocks = if lines.is_empty() { 0 } else { lines[0].blocks.size }
  Record { lines, event_tallies: List.filled(blocks, EventTally.new()) }
}

const record_version = 2

// A record as it's saved. One from before whole events has only its lines. The version is there so
// that a newer one can't pass for that by losing its event tallies. Each `??` tells a field that's
// null, which is damage, from one that's missing.
//
// It holds the tallies' saved forms, since the proof that JSON reads back can't see through one
// stand-in inside another.
pub data SavedRecord {
  version: Int??,
  lines: List<SavedLine>,
  event_tallies: List<SavedEventTally>??,
}

// Every format calls these two members. A tally has the same two, and a line has `saved` and
// `loaded` in their place, for the reason that line.stet gives.
//
// Stet keeps a copy of this code, and of all that it calls, in the saved/ folder of each program
// that saves a record. After any edit, even a new name for a helper, such a program can't be
// released until it runs `stet accept` again. So only change it when the format has to change.
pub Record is StandIn {
  fn stand_in(self) -> SavedRecord {
    SavedRecord {
      version: record_version,
      lines: @lines.map(line => line.saved()),
      event_tallies: @event_tallies.map(tally => tally.stand_in()),
    }
  }

  rejection = "must have both version 2 and event_tallies, or neither"

  fn from_stand_in(take saved: SavedRecord) -> Record? {
    lines = saved.lines.map(line => line.loaded())
    if saved.version is none and saved.event_tallies is none { return Record.of_lines(lines) }
    if saved.version != record_version { return none }
    some(some(tallies)) = saved.event_tallies else return none

    // This repeats EventTally.from_stand_in. No proof needs that, but calling it would make callers
    // run `stet accept` again.
    Record { lines, event_tallies: tallies.map(tally => EventTally.new(tally.offered, tally.kept)) }
  }
}

// Returns a copy of what the run has done so far, including the block that's still open.
pub fn Run.record(self) -> Record {
  claim result.lines.size == @lines.size and result.event_tallies == @event_tallies
  claim every number, line in @lines { line.is_recorded_by(result.lines[number]) }

  Record { lines: @lines.map(line => line.record()), event_tallies: @event_tallies }
}
