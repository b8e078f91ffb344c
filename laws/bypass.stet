// Laws about what bypass lets through, and what it leaves alone.

import ../prescale {
  Decision, EventTally, Line, Menu, Problem, Run, Tally, overlap_among, overlap_in, unique_among,
  unique_in,
}
import ./calls { Step, take_step }

// Whatever was done to a run whose menu bans bypass, it holds no event that a prescale vetoed.
pub proof fn production_is_never_bypassed(run: Run, line: Size, block: Int) {
  require not run.menu.allows_bypass, line < run.lines.size
  claim if run.lines[line].tally(block) is some(tally) { tally.bypassed() == 0 }
}

// Calibrating some lines lets no vetoed event through on any other.
pub proof fn only_named_lines_are_bypassed(run: Run, line: Size, block: Int) {
  require line < run.lines.size, not run.menu.bypassed.has(run.lines[line].name)
  claim if run.lines[line].tally(block) is some(tally) {
    every kept in tally.kept { not kept.is_bypassed }
  }
}

// No line keeps more events in a block than it was offered there, and a bypassed one loses none.
pub proof fn kept_events_add_up(run: Run, line: Size, block: Int) {
  require line < run.lines.size
  claim if run.lines[line].tally(block) is some(tally) {
    tally.kept.size <= tally.candidates
      and (tally.kept.size == tally.candidates or not run.lines[line].is_bypassed)
  }
}

// Whatever the steps, two menus that differ only in bypass give the same accepted counts, unique
// counts and overlaps, for any lines and any range of blocks.
pub fn bypass_changes_no_accept(
  menu: Menu,
  twin: Menu,
  steps: [Step],
  line: Size,
  other: Size,
  first: Int,
  last: Int,
) -> Bool {
  require menu.lines == twin.lines, line < menu.lines.size, other < menu.lines.size
  claim result

  var a = Run.new(menu), b = Run.new(twin)
  for step in steps {
    // The two runs' counters stay in step, so the same lines accept each event in both.
    invariant a.lines.size == menu.lines.size and runs_have_same_accepts(a, b, line, other)

    step_twins(edit a, edit b, step, line, other)
  }

  // There's nothing to compare if a report is refused.
  compare_reports(a, b, line, other, first, last) catch _ { true }
}

fn compare_reports(a: Run, b: Run, line: Size, other: Size, first: Int, last: Int) -> Bool
    fails Problem {
  proved require line < a.lines.size and runs_have_same_accepts(a, b, line, other)
  claim if succeeds { result }

  from_a = a.report(first, last)
  from_b = b.report(first, last)
  proof event_sums_follow_from_blocks(
    a.event_tallies[first..last + 1],
    b.event_tallies[first..last + 1],
    line,
    other,
  )
  proof line_sums_follow_from_blocks(
    a.lines[line].tallies(first, last),
    b.lines[line].tallies(first, last),
  )
  from_a.accepted == from_b.accepted
    and from_a.lines[line].accepted == from_b.lines[line].accepted
    and from_a.lines[line].unique == from_b.lines[line].unique
    and a.overlap(line, other, first, last) == b.overlap(line, other, first, last)
}

// Takes the step in both runs. Only a whole event needs help to be proved.
fn step_twins(edit a: Run, edit b: Run, step: Step, line: Size, other: Size) {
  proved require runs_have_same_accepts(a, b, line, other)
  claim a.lines.size == old a.lines.size and runs_have_same_accepts(a, b, line, other)

  prove if step is :whole_event(event) {
    every each in event.fired {
      a.fault_on(each, event.fired, []) == b.fault_on(each, event.fired, [])
    }
  }

  decided = (take_step(edit a, step), take_step(edit b, step))
  (some(by_a), some(by_b)) = decided else return
  prove every number in 0..a.lines.size {
    (by_a.verdict_on(number) == :accepted) == (by_b.verdict_on(number) == :accepted)
  }

  proof accepting_lines_are_enough(by_a, by_b, a.lines.size, line, other)
  proof counting_keeps_tallies_in_step(
    old a.event_tallies[old a.block],
    old b.event_tallies[old b.block],
    a.event_tallies[a.block],
    b.event_tallies[b.block],
    by_a,
    by_b,
    line,
    other,
  )
  prove every number in 0..a.lines.size {
    lines_have_same_accepts(a.lines[number], b.lines[number])
  }
}

// The runs have the same counters and accepted counts, and agree on `line`'s unique count and on
// its overlap with `other`.
spec fn runs_have_same_accepts(a: Run, b: Run, line: Int, other: Int) -> Bool {
  a.block == b.block
    and a.lines.size == b.lines.size
    and (every number in 0..a.lines.size {
      lines_have_same_accepts(a.lines[number], b.lines[number])
    })
    and every block in 0..=a.block {
      tallies_have_same_accepts(a.event_tallies[block], b.event_tallies[block], line, other)
    }
}

spec fn lines_have_same_accepts(a: Line, b: Line) -> Bool {
  a.counter == b.counter
    and a.next_prescale == b.next_prescale
    and a.current.candidates == b.current.candidates
    and a.current.accepted() == b.current.accepted()
    and a.finished.size == b.finished.size
    and every block in 0..a.finished.size {
      a.finished[block].accepted() == b.finished[block].accepted()
    }
}

spec fn tallies_have_same_accepts(a: EventTally, b: EventTally, line: Int, other: Int) -> Bool {
  a.offered == b.offered
    and a.accepted() == b.accepted()
    and unique_among(a.kept, line) == unique_among(b.kept, line)
    and overlap_among(a.kept, line, other) == overlap_among(b.kept, line, other)
}

spec fn decisions_have_same_accepts(a: Decision, b: Decision, line: Int, other: Int) -> Bool {
  (a.verdict() == :accepted) == (b.verdict() == :accepted)
    and a.is_accepted_only_by(line) == b.is_accepted_only_by(line)
    and (a.verdict_on(line) == :accepted) == (b.verdict_on(line) == :accepted)
    and (a.verdict_on(other) == :accepted) == (b.verdict_on(other) == :accepted)
}

// Which lines accepted an event is all that its counts depend on, whichever others kept it.
proof fn accepting_lines_are_enough(a: Decision, b: Decision, lines: Int, line: Int, other: Int) {
  require every keeper in a.kept_by { 0 <= keeper.line < lines }
  require every keeper in b.kept_by { 0 <= keeper.line < lines }
  require every number in 0..lines {
    (a.verdict_on(number) == :accepted) == (b.verdict_on(number) == :accepted)
  }

  claim decisions_have_same_accepts(a, b, line, other)

  prove every keeper in a.kept_by { keeper.is_bypassed or b.verdict_on(keeper.line) == :accepted }
  prove every keeper in b.kept_by { keeper.is_bypassed or a.verdict_on(keeper.line) == :accepted }
}

proof fn counting_keeps_tallies_in_step(
  a: EventTally,
  b: EventTally,
  next_a: EventTally,
  next_b: EventTally,
  by_a: Decision,
  by_b: Decision,
  line: Int,
  other: Int,
) {
  require tallies_have_same_accepts(a, b, line, other),
    decisions_have_same_accepts(by_a, by_b, line, other)
  require next_a.has_counted(a, by_a), next_b.has_counted(b, by_b)
  claim tallies_have_same_accepts(next_a, next_b, line, other)
}

proof fn event_sums_follow_from_blocks(a: [EventTally], b: [EventTally], line: Int, other: Int) {
  require a.size == b.size,
    every block in 0..a.size { tallies_have_same_accepts(a[block], b[block], line, other) }
  claim a.sum(tally => tally.accepted()) == b.sum(tally => tally.accepted())
  claim unique_in(a, line) == unique_in(b, line)
    and overlap_in(a, line, other) == overlap_in(b, line, other)
}

proof fn line_sums_follow_from_blocks(a: [Tally], b: [Tally]) {
  require a.size == b.size, every block in 0..a.size { a[block].accepted() == b[block].accepted() }
  claim a.sum(tally => tally.accepted()) == b.sum(tally => tally.accepted())
}
