// Laws about several calls. This file is only here for its proofs, and users can't import it.

must be proved

import json
import ./prescale { Line, Menu, Prescale, Problem, Record, Run }

// Every run's record can be replayed, and gives back that very run.
pub fn replay_own_record(run: Run) -> Run fails Problem {
  claim succeeds and result == run

  Run.replay(run.menu, run.record())
}

// Saving a record loses nothing.
pub proof fn record_reads_back(record: Record) {
  claim json.try_decode<Record>(json.encode(record)) == record
  claim json.decode_strict<Record>(json.encode(record)) returns loaded and loaded == record
}

// Saving a run and loading it again, by the very calls that README.md shows, gives back that run.
pub fn replay_saved_record(run: Run) -> Run fails Problem | json.Error {
  claim succeeds and result == run

  saved = json.encode(run.record())
  Run.replay(run.menu, json.decode_strict<Record>(saved))
}

// The spec's first rule, in its own numbers: k candidates on a fresh line give k / N accepts.
pub fn accepts_in_first_batch(menu: Menu, line: Size, events: [u64]) -> Int fails Problem {
  claim if line < menu.lines.size {
    succeeds and result == events.size / menu.lines[line].prescale
  }

  var run = Run.new(menu)
  _ = run.offer_batch(line, events)
  run.lines[line].current.accepted()
}

// Whatever was done to a run whose menu bans bypass, it holds no event that a prescale vetoed.
pub proof fn production_is_never_bypassed(run: Run, line: Size, block: Int) {
  require not run.menu.allows_bypass, line < run.lines.size
  claim if run.lines[line].tally(block) is some(tally) { tally.bypassed() == 0 }
}

// Calibrating some lines lets no vetoed event through on any other.
pub proof fn only_named_lines_are_bypassed(run: Run, line: Size, block: Int) {
  require line < run.lines.size, not run.menu.bypassed.has(run.lines[line].name)
  claim if run.lines[line].tally(block) is some(tally) {
    every kept in tally.kept { not kept.is_bypassed }
  }
}

// No line keeps more events in a block than it was offered there, and a bypassed one loses none.
pub proof fn kept_events_add_up(run: Run, line: Size, block: Int) {
  require line < run.lines.size
  claim if run.lines[line].tally(block) is some(tally) {
    tally.kept.size <= tally.candidates
      and (tally.kept.size == tally.candidates or not run.lines[line].is_bypassed)
  }
}

// Anything that a caller can do to a run.
pub type Call = offer(Int, u64) | batch(Int, List<u64>) | schedule(List<Prescale>) | next_block

// What a caller knows of one line from its own calls and their answers, without looking in the run.
data Observed { prescale: Prescale, scheduled: Prescale, candidates: Int = 0, accepts: Int = 0 }

// The spec's first and last rules, as a caller sees them. Whatever the calls, and whichever are
// refused, k candidates since a line's reset have given k / N accepts, where N is the prescale that
// the block began with. This counts for itself, so it doesn't rest on the package's definitions.
pub fn any_calls_keep_the_rate(menu: Menu, line: Size, calls: [Call]) -> Bool {
  require line < menu.lines.size
  claim result

  first = menu.lines[line].prescale
  var run = Run.new(menu), seen = Observed { prescale: first, scheduled: first }
  for call in calls {
    // The caller's counts stay in step with the line's own, which obey the rule.
    invariant line < run.lines.size and seen.describes(run.lines[line])

    seen.make_call(edit run, line, call)
  }

  seen.accepts == seen.candidates / seen.prescale
}

fn Observed.make_call(edit self, edit run: Run, line: Size, call: Call) {
  proved require line < run.lines.size and @describes(run.lines[line])
  claim line < run.lines.size and @describes(run.lines[line])

  match call {
    :offer(to, event) => {
      verdict = run.offer(to, event) catch _ { return }
      if to != line { return }
      @candidates += 1
      if verdict == :accepted { @accepts += 1 }
    }
    :batch(to, events) => {
      kept = run.offer_batch(to, events) catch _ { return }
      if to != line { return }
      @candidates += events.size
      @accepts += kept.count(each => not each.is_bypassed)
    }
    :schedule(prescales) => {
      run.schedule(prescales) catch _ { return }
      @scheduled = prescales[line]
    }
    :next_block => {
      run.next_block()
      if @scheduled != @prescale {
        self = Observed { prescale: @scheduled, scheduled: @scheduled }
      }
    }
  }
}

spec fn Observed.describes(self, line: Line) -> Bool {
  @prescale == line.current.prescale
    and @scheduled == line.next_prescale
    and @candidates == line.candidates_since_reset()
    and @accepts == line.accepted_since_reset()
}
