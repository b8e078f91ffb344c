// Laws about whole events and their overlaps.

import ../prescale { Problem, Run, Verdict }

// A whole event that isn't refused leaves every line as single offers would, in the caller's order.
// Its verdict follows from theirs, and the menu counts it once.
pub fn whole_event_is_its_single_offers(run: Run, event: u64, fired: [Int]) -> Bool fails Problem {
  claim succeeds and result

  var whole = copy run, singly = copy run
  decision = whole.offer_event(event, fired) catch _ { return true }

  var verdict = Verdict.vetoed
  for at, line in fired {
    // The lines that have had the event are as the whole event left them, and the rest as they
    // were.
    invariant singly.lines.size == run.lines.size
    invariant every number in 0..run.lines.size {
      singly.lines[number]
        == if fired[..at].has(number) { whole.lines[number] } else { run.lines[number] }
    }

    invariant (verdict == :accepted)
      == any each in fired[..at] { decision.verdict_on(each) == :accepted }
    invariant (verdict == :vetoed)
      == every each in fired[..at] { decision.verdict_on(each) == :vetoed }

    prove not fired[..at].has(line)
    on_line = singly.offer(line, event)
    prove on_line == decision.verdict_on(line)
    prove singly.lines[line] == whole.lines[line]
    if on_line == :accepted or verdict == :vetoed { verdict = on_line }
  }

  prove every keeper in decision.kept_by {
    decision.verdict_on(keeper.line) != :vetoed and fired.has(keeper.line)
  }

  prove if decision.kept_by.size > 0 { decision.verdict_on(decision.kept_by[0].line) != :vetoed }
  prove (decision.verdict() == :vetoed) == (verdict == :vetoed)
  prove every keeper in decision.kept_by {
    keeper.is_bypassed or decision.verdict_on(keeper.line) == :accepted
  }

  prove (decision.verdict() == :accepted) == (verdict == :accepted)

  before = run.event_tallies[run.block]
  after = whole.event_tallies[run.block]
  whole.lines == singly.lines
    and decision.verdict() == verdict
    and after.offered - before.offered == 1
    and after.accepted() - before.accepted() == (if verdict == :accepted { 1 } else { 0 })
    and after.bypassed() - before.bypassed() == (if verdict == :bypassed { 1 } else { 0 })
}

// An overlap is the same from the table as for one pair, in either order.
pub fn table_is_its_pairs(run: Run, line: Size, other: Size, first: Int, last: Int) -> Bool
    fails Problem {
  require line < run.lines.size, other < run.lines.size
  claim succeeds and result

  rows = run.overlap_table(first, last) catch problem {
    // Some other pair's sum may be too large, though no run that fits in memory has one.
    if problem == :sum_too_large { return true }
    _ = run.overlap(line, other, first, last) catch reason { return reason == problem }
    return false
  }

  rows[line][other] == run.overlap(line, other, first, last)
    and rows[line][other] == rows[other][line]
}
