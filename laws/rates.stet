// Laws about how many of its candidates a line accepts.

import ../event_tally { share_of }
import ../prescale { Decision, Line, Menu, Prescale, Problem, Run }
import ./calls { Call }

// The spec's first rule, in its own numbers: k candidates on a fresh line give k / N accepts.
// any_calls_keep_the_rate doesn't cover this. It would hold if every batch were refused, and it
// counts the calls' answers, where this reads the line's tally.
pub fn accepts_in_first_batch(menu: Menu, line: Size, events: [u64]) -> Int fails Problem {
  claim if line < menu.lines.size {
    succeeds and result == events.size / menu.lines[line].prescale
  }

  var run = Run.new(menu)
  _ = run.offer_batch(line, events)
  run.lines[line].current.accepted()
}

// What a caller knows of one line from its own calls and their answers, without looking in the run.
data Observed { prescale: Prescale, scheduled: Prescale, candidates: Int = 0, accepts: Int = 0 }

// The spec's first and last rules, as a caller sees them. Whatever the calls, and whichever are
// refused, k candidates since a line's reset have given k / N accepts, where N is the prescale that
// the block began with. This counts for itself, so it doesn't rest on the package's definitions.
pub fn any_calls_keep_the_rate(menu: Menu, line: Size, calls: [Call]) -> Bool {
  require line < menu.lines.size
  claim result

  first = menu.lines[line].prescale
  var run = Run.new(menu), seen = Observed { prescale: first, scheduled: first }
  for call in calls {
    // The caller's counts stay in step with the line's own, which obey the rule.
    invariant line < run.lines.size and seen.describes(run.lines[line])

    seen.make_call(edit run, line, call)
  }

  seen.accepts == seen.candidates / seen.prescale
}

fn Observed.make_call(edit self, edit run: Run, line: Size, call: Call) {
  proved require line < run.lines.size and @describes(run.lines[line])
  claim line < run.lines.size and @describes(run.lines[line])

  match call {
    :step(:offer(to, event)) => {
      verdict = run.offer(to, event) catch _ { return }
      if to != line { return }
      @candidates += 1
      if verdict == :accepted { @accepts += 1 }
    }
    :step(:whole_event(event)) => {
      decision = run.offer_event(event.number, event.fired) catch _ { return }
      if event.fired.has(line) { @candidates += 1 }
      if decision.is_accepted_by(line) { @accepts += 1 }
    }
    :step(:schedule(prescales)) => {
      run.schedule(prescales) catch _ { return }
      @scheduled = prescales[line]
    }
    :step(:next_block) => {
      run.next_block()
      if @scheduled != @prescale {
        self = Observed { prescale: @scheduled, scheduled: @scheduled }
      }
    }
    :batch(to, events) => {
      kept = run.offer_batch(to, events) catch _ { return }
      if to != line { return }
      @candidates += events.size
      @accepts += kept.count(each => not each.is_bypassed)
    }
    :whole_events(events) => {
      kept = run.offer_events(events) catch _ { return }
      proof accepts_in_share(kept, line)
      @candidates += events.count(event => event.fired.has(line))
      @accepts += kept.count(decision => decision.is_accepted_by(line))
    }
  }
}

proof fn accepts_in_share(decisions: [Decision], line: Int) {
  claim share_of(decisions, line).count(each => not each.is_bypassed)
    == decisions.count(decision => decision.is_accepted_by(line))
}

spec fn Observed.describes(self, line: Line) -> Bool {
  @prescale == line.current.prescale
    and @scheduled == line.next_prescale
    and @candidates == line.candidates_since_reset()
    and @accepts == line.accepted_since_reset()
}
