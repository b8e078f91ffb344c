// Laws about saving a record, replaying it, and refusing a damaged one.

import bytes
import json
import ../prescale { Problem, Record, Run }

// Saving a record loses nothing.
pub proof fn record_reads_back(record: Record) {
  claim json.try_decode<Record>(json.encode(record)) == record
  claim json.decode_strict<Record>(json.encode(record)) returns loaded and loaded == record
  claim bytes.try_decode<Record>(bytes.encode(record)) == record
}

// Saving a run and loading it again, by the very calls that README.md shows, gives back that run.
pub fn replay_saved_record(run: Run) -> Run fails Problem | json.Error {
  claim succeeds and result == run

  saved = json.encode(run.record())
  Run.replay(run.menu, json.decode_strict<Record>(saved))
}

// Whatever has happened to the rest of a record, a refusal never blames a line that's as the run
// left it. This doesn't rest on the package's own idea of a sound line.
pub fn sound_line_is_never_blamed(run: Run, record: Record, number: Size) -> Bool {
  require number < run.lines.size, number < record.lines.size
  require record.lines[number] == run.record().lines[number]
  claim result

  _ = Run.replay(run.menu, record) catch problem {
    if line_blamed_by(problem) == number { return false }
  }

  _ = Run.reopen(record) catch problem { return line_blamed_by(problem) != number }
  true
}

// The line that a reason calls wrong. There's no `else`, so a new reason has to be placed here.
fn line_blamed_by(problem: Problem) -> Int? {
  match problem {
    :unknown_line(line) | :block_is_full(line) | :repeated_line(line) => line
    :wrong_block_count(line) | :differs_from_menu(line) | :impossible_tally(line, _) => line
    :no_lines | :duplicate_name(_) | :unknown_name(_) | :wrong_prescale_count(_, _) => none
    :bypass_banned | :calibration_record(_) | :wrong_line_count(_, _) | :too_many_events => none
    :block_counts_differ(_, _, _) | :wrong_event_tally_count(_, _) | :impossible_events(_) => none
    :backward_range(_, _) | :unknown_block(_) | :sum_too_large => none
  }
}
