// Laws about reopening a run from its record alone.

import json
import ../decision { in_menu_order, verdict_among }
import ../prescale { Keeper, Problem, Record, Run }
import ./calls { Step, take_step }

// A reopened run has the very record that it was reopened from.
pub fn reopening_keeps_the_record(record: Record) -> Record fails Problem {
  claim if succeeds { result == record }

  Run.reopen(record).record()
}

// Every run with no bypassed line reopens from its saved record, and stands where it stood.
pub fn reopen_saved_record(run: Run) -> Run fails Problem | json.Error {
  claim succeeds == every line in run.lines { not line.is_bypassed }
  claim if fails {
    fails Problem.calibration_record(first)
      and run.lines.find_where(line => line.is_bypassed) == first
  }

  claim if succeeds {
    differ_only_in_menu(result, run) and result.menu.lines == run.menu.lines
  }

  // A record doesn't say whether its menu allowed bypass. Nothing else is lost.
  claim if not run.menu.allows_bypass { succeeds and result == run }

  record = run.record()

  // Without this step, the claim about the first bypassed line takes twice as long to prove.
  prove record.lines.find_where(line => line.is_bypassed)
    == run.lines.find_where(line => line.is_bypassed)

  saved = json.encode(record)
  Run.reopen(json.decode_strict<Record>(saved))
}

// The runs differ at most in their menus.
spec fn differ_only_in_menu(a: Run, b: Run) -> Bool {
  a.block == b.block and a.lines == b.lines and a.event_tallies == b.event_tallies
}

// Whatever the steps, a reopened run keeps the same events as the saved run would have.
pub fn reopened_run_keeps_the_same_events(run: Run, steps: [Step]) -> Bool fails Problem {
  claim if succeeds { result }

  var saved = copy run, reopened = Run.reopen(run.record())
  for step in steps {
    invariant differ_only_in_menu(saved, reopened)

    step_saved_and_reopened(edit saved, edit reopened, step)
  }

  saved.record() == reopened.record()
}

fn step_saved_and_reopened(edit a: Run, edit b: Run, step: Step) {
  proved require differ_only_in_menu(a, b)
  claim differ_only_in_menu(a, b)

  prove if step is :whole_event(event) {
    every each in event.fired {
      a.fault_on(each, event.fired, []) == b.fault_on(each, event.fired, [])
    }
  }

  decided = (take_step(edit a, step), take_step(edit b, step))
  (some(by_a), some(by_b)) = decided else return
  proof verdicts_fix_keepers(by_a.kept_by, by_b.kept_by, a.lines.size)
  prove by_a == by_b
  prove a.event_tallies[a.block] == b.event_tallies[b.block]
  prove every number in 0..a.lines.size { a.lines[number] == b.lines[number] }
}

// There's just one way to list the lines' verdicts in the menu's order.
proof fn verdicts_fix_keepers(a: [Keeper], b: [Keeper], lines: Int) {
  require in_menu_order(a, lines), in_menu_order(b, lines)
  require every line in 0..lines { verdict_among(a, line) == verdict_among(b, line) }
  claim a == b
  decreases a.size

  prove if a.last() is some(last) { verdict_among(b, last.line) != :vetoed }
  prove if b.last() is some(last) { verdict_among(a, last.line) != :vetoed }

  last = a.last() else return
  verdicts_fix_keepers(a[..a.size - 1], b[..b.size - 1], last.line)
}
