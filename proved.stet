// Laws about several calls. This file is only here for its proofs, and users can't import it.

must be proved

import json
import ./prescale { Menu, Problem, Record, Run }

// Every run's record can be replayed, and gives back that very run.
pub fn replay_own_record(run: Run) -> Run fails Problem {
  claim succeeds and result == run

  Run.replay(run.menu, run.record())
}

// Saving a record loses nothing.
pub proof fn record_reads_back(record: Record) {
  claim json.try_decode<Record>(json.encode(record)) == record
  claim json.decode_strict<Record>(json.encode(record)) returns loaded and loaded == record
}

// Saving a run and loading it again, by the very calls that README.md shows, gives back that run.
pub fn replay_saved_record(run: Run) -> Run fails Problem | json.Error {
  claim succeeds and result == run

  saved = json.encode(run.record())
  Run.replay(run.menu, json.decode_strict<Record>(saved))
}

// The spec's first rule, in its own numbers: k candidates on a fresh line give k / N accepts.
pub fn accepts_in_first_batch(menu: Menu, line: Size, events: [u64]) -> Int fails Problem {
  claim if line < menu.lines.size {
    succeeds and result == events.size / menu.lines[line].prescale
  }

  var run = Run.new(menu)
  _ = run.offer_batch(line, events)
  run.lines[line].current.accepted()
}

// Whatever was done to a run whose menu bans bypass, it holds no event that a prescale vetoed.
pub proof fn production_is_never_bypassed(run: Run, line: Size, block: Int) {
  require not run.menu.allows_bypass, line < run.lines.size
  claim if run.lines[line].tally(block) is some(tally) { tally.bypassed() == 0 }
}

// Calibrating some lines lets no vetoed event through on any other.
pub proof fn only_named_lines_are_bypassed(run: Run, line: Size, block: Int) {
  require line < run.lines.size, not run.menu.bypassed.has(run.lines[line].name)
  claim if run.lines[line].tally(block) is some(tally) {
    every kept in tally.kept { not kept.is_bypassed }
  }
}

// No line keeps more events in a block than it was offered there, and a bypassed one loses none.
pub proof fn kept_events_add_up(run: Run, line: Size, block: Int) {
  require line < run.lines.size
  claim if run.lines[line].tally(block) is some(tally) {
    tally.kept.size <= tally.candidates
      and (tally.kept.size == tally.candidates or not run.lines[line].is_bypassed)
  }
}
