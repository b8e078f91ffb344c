// Laws about several calls. This file is only here for its proofs, and users can't import it.

must be proved

import bytes
import json
import ./decision { in_menu_order, verdict_among }
import ./event_tally { share_of }
import ./prescale {
  Decision, Event, EventTally, Keeper, Line, Menu, Prescale, Problem, Record, Run, Tally, Verdict,
  overlap_among, overlap_in, unique_among, unique_in,
}

// Every run's record can be replayed, and gives back that very run.
pub fn replay_own_record(run: Run) -> Run fails Problem {
  claim succeeds and result == run

  Run.replay(run.menu, run.record())
}

// Saving a record loses nothing.
pub proof fn record_reads_back(record: Record) {
  claim json.try_decode<Record>(json.encode(record)) == record
  claim json.decode_strict<Record>(json.encode(record)) returns loaded and loaded == record
  claim bytes.try_decode<Record>(bytes.encode(record)) == record
}

// Saving a run and loading it again, by the very calls that README.md shows, gives back that run.
pub fn replay_saved_record(run: Run) -> Run fails Problem | json.Error {
  claim succeeds and result == run

  saved = json.encode(run.record())
  Run.replay(run.menu, json.decode_strict<Record>(saved))
}

// A reopened run has the very record that it was reopened from.
pub fn reopening_keeps_the_record(record: Record) -> Record fails Problem {
  claim if succeeds { result == record }

  Run.reopen(record).record()
}

// Every run with no bypassed line reopens from its saved record, and stands where it stood.
pub fn reopen_saved_record(run: Run) -> Run fails Problem | json.Error {
  claim succeeds == every line in run.lines { not line.is_bypassed }
  claim if fails {
    fails Problem.calibration_record(first)
      and run.lines.find_where(line => line.is_bypassed) == first
  }

  claim if succeeds {
    stand_alike(result, run) and result.menu.lines == run.menu.lines
  }

  // A record doesn't say whether its menu allowed bypass. Nothing else is lost.
  claim if not run.menu.allows_bypass { succeeds and result == run }

  saved = json.encode(run.record())
  Run.reopen(json.decode_strict<Record>(saved))
}

// The runs differ at most in their menus.
spec fn stand_alike(a: Run, b: Run) -> Bool {
  a.block == b.block and a.lines == b.lines and a.event_tallies == b.event_tallies
}

// Whatever has happened to the rest of a record, a refusal never blames a line that's as the run
// left it. This doesn't rest on the package's own idea of a sound line.
pub fn sound_line_is_never_blamed(run: Run, record: Record, number: Size) -> Bool {
  require number < run.lines.size, number < record.lines.size
  require record.lines[number] == run.record().lines[number]
  claim result

  _ = Run.replay(run.menu, record) catch problem {
    if line_blamed_by(problem) == number { return false }
  }

  _ = Run.reopen(record) catch problem { return line_blamed_by(problem) != number }
  true
}

// The line that a reason calls wrong. There's no `else`, so a new reason has to be placed here.
fn line_blamed_by(problem: Problem) -> Int? {
  match problem {
    :unknown_line(line) | :block_is_full(line) | :repeated_line(line) => line
    :wrong_block_count(line) | :differs_from_menu(line) | :impossible_tally(line, _) => line
    :no_lines | :duplicate_name(_) | :unknown_name(_) | :wrong_prescale_count(_, _) => none
    :bypass_banned | :calibration_record(_) | :wrong_line_count(_, _) | :too_many_events => none
    :block_counts_differ(_, _, _) | :wrong_event_tally_count(_, _) | :impossible_events(_) => none
    :backward_range(_, _) | :unknown_block(_) | :sum_too_large => none
  }
}

// An overlap is the same from the table as for one pair, in either order.
pub fn table_is_its_pairs(run: Run, line: Size, other: Size, first: Int, last: Int) -> Bool
    fails Problem {
  require line < run.lines.size, other < run.lines.size
  claim succeeds and result

  rows = run.overlap_table(first, last) catch problem {
    // Some other pair's sum may be too large, though no run that fits in memory has one.
    if problem == :sum_too_large { return true }
    _ = run.overlap(line, other, first, last) catch reason { return reason == problem }
    return false
  }

  rows[line][other] == run.overlap(line, other, first, last)
    and rows[line][other] == rows[other][line]
}

// The spec's first rule, in its own numbers: k candidates on a fresh line give k / N accepts.
pub fn accepts_in_first_batch(menu: Menu, line: Size, events: [u64]) -> Int fails Problem {
  claim if line < menu.lines.size {
    succeeds and result == events.size / menu.lines[line].prescale
  }

  var run = Run.new(menu)
  _ = run.offer_batch(line, events)
  run.lines[line].current.accepted()
}

// Whatever was done to a run whose menu bans bypass, it holds no event that a prescale vetoed.
pub proof fn production_is_never_bypassed(run: Run, line: Size, block: Int) {
  require not run.menu.allows_bypass, line < run.lines.size
  claim if run.lines[line].tally(block) is some(tally) { tally.bypassed() == 0 }
}

// Calibrating some lines lets no vetoed event through on any other.
pub proof fn only_named_lines_are_bypassed(run: Run, line: Size, block: Int) {
  require line < run.lines.size, not run.menu.bypassed.has(run.lines[line].name)
  claim if run.lines[line].tally(block) is some(tally) {
    every kept in tally.kept { not kept.is_bypassed }
  }
}

// No line keeps more events in a block than it was offered there, and a bypassed one loses none.
pub proof fn kept_events_add_up(run: Run, line: Size, block: Int) {
  require line < run.lines.size
  claim if run.lines[line].tally(block) is some(tally) {
    tally.kept.size <= tally.candidates
      and (tally.kept.size == tally.candidates or not run.lines[line].is_bypassed)
  }
}

// Anything that a caller can do to a run.
pub type Call =
  | offer(Int, u64)
  | batch(Int, List<u64>)
  | whole_event(Event)
  | whole_events(List<Event>)
  | schedule(List<Prescale>)
  | next_block

// What a caller knows of one line from its own calls and their answers, without looking in the run.
data Observed { prescale: Prescale, scheduled: Prescale, candidates: Int = 0, accepts: Int = 0 }

// The spec's first and last rules, as a caller sees them. Whatever the calls, and whichever are
// refused, k candidates since a line's reset have given k / N accepts, where N is the prescale that
// the block began with. This counts for itself, so it doesn't rest on the package's definitions.
pub fn any_calls_keep_the_rate(menu: Menu, line: Size, calls: [Call]) -> Bool {
  require line < menu.lines.size
  claim result

  first = menu.lines[line].prescale
  var run = Run.new(menu), seen = Observed { prescale: first, scheduled: first }
  for call in calls {
    // The caller's counts stay in step with the line's own, which obey the rule.
    invariant line < run.lines.size and seen.describes(run.lines[line])

    seen.make_call(edit run, line, call)
  }

  seen.accepts == seen.candidates / seen.prescale
}

fn Observed.make_call(edit self, edit run: Run, line: Size, call: Call) {
  proved require line < run.lines.size and @describes(run.lines[line])
  claim line < run.lines.size and @describes(run.lines[line])

  match call {
    :offer(to, event) => {
      verdict = run.offer(to, event) catch _ { return }
      if to != line { return }
      @candidates += 1
      if verdict == :accepted { @accepts += 1 }
    }
    :batch(to, events) => {
      kept = run.offer_batch(to, events) catch _ { return }
      if to != line { return }
      @candidates += events.size
      @accepts += kept.count(each => not each.is_bypassed)
    }
    :whole_event(event) => {
      decision = run.offer_event(event.number, event.fired) catch _ { return }
      if event.fired.has(line) { @candidates += 1 }
      if decision.is_accepted_by(line) { @accepts += 1 }
    }
    :whole_events(events) => {
      kept = run.offer_events(events) catch _ { return }
      proof accepts_in_share(kept, line)
      @candidates += events.count(event => event.fired.has(line))
      @accepts += kept.count(decision => decision.is_accepted_by(line))
    }
    :schedule(prescales) => {
      run.schedule(prescales) catch _ { return }
      @scheduled = prescales[line]
    }
    :next_block => {
      run.next_block()
      if @scheduled != @prescale {
        self = Observed { prescale: @scheduled, scheduled: @scheduled }
      }
    }
  }
}

proof fn accepts_in_share(decisions: [Decision], line: Int) {
  claim share_of(decisions, line).count(each => not each.is_bypassed)
    == decisions.count(decision => decision.is_accepted_by(line))
}

spec fn Observed.describes(self, line: Line) -> Bool {
  @prescale == line.current.prescale
    and @scheduled == line.next_prescale
    and @candidates == line.candidates_since_reset()
    and @accepts == line.accepted_since_reset()
}

// A whole event that isn't refused leaves every line as single offers would, in the caller's order.
// Its verdict follows from theirs, and the menu counts it once.
pub fn whole_event_is_its_single_offers(run: Run, event: u64, fired: [Int]) -> Bool fails Problem {
  claim succeeds and result

  var whole = copy run, singly = copy run
  decision = whole.offer_event(event, fired) catch _ { return true }

  var verdict = Verdict.vetoed
  for at, line in fired {
    // The lines that have had the event are as the whole event left them, and the rest as they
    // were.
    invariant singly.lines.size == run.lines.size
    invariant every number in 0..run.lines.size {
      singly.lines[number]
        == if fired[..at].has(number) { whole.lines[number] } else { run.lines[number] }
    }

    invariant (verdict == :accepted)
      == any each in fired[..at] { decision.verdict_on(each) == :accepted }
    invariant (verdict == :vetoed)
      == every each in fired[..at] { decision.verdict_on(each) == :vetoed }

    prove not fired[..at].has(line)
    on_line = singly.offer(line, event)
    prove on_line == decision.verdict_on(line)
    prove singly.lines[line] == whole.lines[line]
    if on_line == :accepted or verdict == :vetoed { verdict = on_line }
  }

  prove every keeper in decision.kept_by {
    decision.verdict_on(keeper.line) != :vetoed and fired.has(keeper.line)
  }

  prove if decision.kept_by.size > 0 { decision.verdict_on(decision.kept_by[0].line) != :vetoed }
  prove (decision.verdict() == :vetoed) == (verdict == :vetoed)
  prove every keeper in decision.kept_by {
    keeper.is_bypassed or decision.verdict_on(keeper.line) == :accepted
  }

  prove (decision.verdict() == :accepted) == (verdict == :accepted)

  before = run.event_tallies[run.block]
  after = whole.event_tallies[run.block]
  whole.lines == singly.lines
    and decision.verdict() == verdict
    and after.offered - before.offered == 1
    and after.accepted() - before.accepted() == (if verdict == :accepted { 1 } else { 0 })
    and after.bypassed() - before.bypassed() == (if verdict == :bypassed { 1 } else { 0 })
}

// The calls that change a run. A batch is proved to be the same as its offers one by one.
pub type Step = offer(Int, u64) | whole_event(Event) | schedule(List<Prescale>) | next_block

// Whatever the steps, a reopened run keeps the same events as the saved run would have.
pub fn reopened_run_keeps_the_same_events(run: Run, steps: [Step]) -> Bool fails Problem {
  claim if succeeds { result }

  var saved = copy run, reopened = Run.reopen(run.record())
  for step in steps {
    invariant stand_alike(saved, reopened)

    step_alike(edit saved, edit reopened, step)
  }

  saved.record() == reopened.record()
}

fn step_alike(edit a: Run, edit b: Run, step: Step) {
  proved require stand_alike(a, b)
  claim stand_alike(a, b)

  match step {
    :offer(to, event) => {
      _ = a.offer(to, event) catch _ {}
      _ = b.offer(to, event) catch _ {}
    }
    :whole_event(event) => offer_event_alike(edit a, edit b, event)
    :schedule(prescales) => {
      a.schedule(prescales) catch _ {}
      b.schedule(prescales) catch _ {}
    }
    :next_block => {
      a.next_block()
      b.next_block()
    }
  }
}

fn offer_event_alike(edit a: Run, edit b: Run, event: Event) {
  proved require stand_alike(a, b)
  claim stand_alike(a, b)

  prove every each in event.fired {
    a.fault_on(each, event.fired, []) == b.fault_on(each, event.fired, [])
  }

  by_a = a.offer_event(event.number, event.fired) catch _ {
    _ = b.offer_event(event.number, event.fired) catch _ {}
    return
  }

  by_b = b.offer_event(event.number, event.fired) catch _ { return }
  proof verdicts_fix_keepers(by_a.kept_by, by_b.kept_by, a.lines.size)
  prove by_a == by_b
  prove a.event_tallies[a.block] == b.event_tallies[b.block]
  prove every number in 0..a.lines.size { a.lines[number] == b.lines[number] }
}

// There's just one way to list the lines' verdicts in the menu's order.
proof fn verdicts_fix_keepers(a: [Keeper], b: [Keeper], lines: Int) {
  require in_menu_order(a, lines), in_menu_order(b, lines)
  require every line in 0..lines { verdict_among(a, line) == verdict_among(b, line) }
  claim a == b
  decreases a.size

  prove if a.last() is some(last) { verdict_among(b, last.line) != :vetoed }
  prove if b.last() is some(last) { verdict_among(a, last.line) != :vetoed }

  last = a.last() else return
  verdicts_fix_keepers(a[..a.size - 1], b[..b.size - 1], last.line)
}

// Whatever the steps, two menus that differ only in bypass give the same accepted counts, unique
// counts and overlaps, for any lines and any range of blocks.
pub fn bypass_changes_no_accept(
  menu: Menu,
  twin: Menu,
  steps: [Step],
  line: Size,
  other: Size,
  first: Int,
  last: Int,
) -> Bool {
  require menu.lines == twin.lines, line < menu.lines.size, other < menu.lines.size
  claim result

  var a = Run.new(menu), b = Run.new(twin)
  for step in steps {
    // The two runs' counters stay in step, so the same lines accept each event in both.
    invariant a.lines.size == menu.lines.size and runs_accept_alike(a, b, line, other)

    take_step(edit a, edit b, step, line, other)
  }

  // There's nothing to compare if a report is refused.
  report_alike(a, b, line, other, first, last) catch _ { true }
}

fn report_alike(a: Run, b: Run, line: Size, other: Size, first: Int, last: Int) -> Bool
    fails Problem {
  proved require line < a.lines.size and runs_accept_alike(a, b, line, other)
  claim if succeeds { result }

  from_a = a.report(first, last)
  from_b = b.report(first, last)
  proof event_sums_alike(
    a.event_tallies[first..last + 1],
    b.event_tallies[first..last + 1],
    line,
    other,
  )
  proof line_sums_alike(a.lines[line].tallies(first, last), b.lines[line].tallies(first, last))
  from_a.accepted == from_b.accepted
    and from_a.lines[line].accepted == from_b.lines[line].accepted
    and from_a.lines[line].unique == from_b.lines[line].unique
    and a.overlap(line, other, first, last) == b.overlap(line, other, first, last)
}

fn take_step(edit a: Run, edit b: Run, step: Step, line: Size, other: Size) {
  proved require runs_accept_alike(a, b, line, other)
  claim a.lines.size == old a.lines.size and runs_accept_alike(a, b, line, other)

  match step {
    :offer(to, event) => offer_to_both(edit a, edit b, to, event, line, other)
    :whole_event(event) => offer_event_to_both(edit a, edit b, event, line, other)
    :schedule(prescales) => {
      a.schedule(prescales) catch _ {}
      b.schedule(prescales) catch _ {}
    }
    :next_block => {
      a.next_block()
      b.next_block()
    }
  }
}

fn offer_to_both(edit a: Run, edit b: Run, to: Int, event: u64, line: Size, other: Size) {
  proved require runs_accept_alike(a, b, line, other)
  claim a.lines.size == old a.lines.size and runs_accept_alike(a, b, line, other)

  _ = a.offer(to, event) catch _ {}
  _ = b.offer(to, event) catch _ {}
}

fn offer_event_to_both(edit a: Run, edit b: Run, event: Event, line: Size, other: Size) {
  proved require runs_accept_alike(a, b, line, other)
  claim a.lines.size == old a.lines.size and runs_accept_alike(a, b, line, other)

  prove every each in event.fired {
    a.fault_on(each, event.fired, []) == b.fault_on(each, event.fired, [])
  }

  prove a.can_take_event(event.fired, []) == b.can_take_event(event.fired, [])
  by_a = a.offer_event(event.number, event.fired) catch _ {
    _ = b.offer_event(event.number, event.fired) catch _ {}
    return
  }

  by_b = b.offer_event(event.number, event.fired) catch _ { return }
  prove every number in 0..a.lines.size {
    (by_a.verdict_on(number) == :accepted) == (by_b.verdict_on(number) == :accepted)
  }

  proof decisions_alike(by_a, by_b, a.lines.size, line, other)
  proof tallies_stay_alike(
    old a.event_tallies[old a.block],
    old b.event_tallies[old b.block],
    a.event_tallies[a.block],
    b.event_tallies[b.block],
    by_a,
    by_b,
    line,
    other,
  )
  prove every number in 0..a.lines.size { lines_accept_alike(a.lines[number], b.lines[number]) }
}

// The runs have the same counters and accepted counts, and agree on `line`'s unique count and on
// its overlap with `other`.
spec fn runs_accept_alike(a: Run, b: Run, line: Int, other: Int) -> Bool {
  a.block == b.block
    and a.lines.size == b.lines.size
    and (every number in 0..a.lines.size { lines_accept_alike(a.lines[number], b.lines[number]) })
    and every block in 0..=a.block {
      tallies_accept_alike(a.event_tallies[block], b.event_tallies[block], line, other)
    }
}

spec fn lines_accept_alike(a: Line, b: Line) -> Bool {
  a.counter == b.counter
    and a.next_prescale == b.next_prescale
    and a.current.candidates == b.current.candidates
    and a.current.accepted() == b.current.accepted()
    and a.finished.size == b.finished.size
    and every block in 0..a.finished.size {
      a.finished[block].accepted() == b.finished[block].accepted()
    }
}

spec fn tallies_accept_alike(a: EventTally, b: EventTally, line: Int, other: Int) -> Bool {
  a.offered == b.offered
    and a.accepted() == b.accepted()
    and unique_among(a.kept, line) == unique_among(b.kept, line)
    and overlap_among(a.kept, line, other) == overlap_among(b.kept, line, other)
}

spec fn decisions_accept_alike(a: Decision, b: Decision, line: Int, other: Int) -> Bool {
  (a.verdict() == :accepted) == (b.verdict() == :accepted)
    and a.is_accepted_only_by(line) == b.is_accepted_only_by(line)
    and (a.verdict_on(line) == :accepted) == (b.verdict_on(line) == :accepted)
    and (a.verdict_on(other) == :accepted) == (b.verdict_on(other) == :accepted)
}

proof fn decisions_alike(a: Decision, b: Decision, lines: Int, line: Int, other: Int) {
  require every keeper in a.kept_by { 0 <= keeper.line < lines }
  require every keeper in b.kept_by { 0 <= keeper.line < lines }
  require every number in 0..lines {
    (a.verdict_on(number) == :accepted) == (b.verdict_on(number) == :accepted)
  }

  claim decisions_accept_alike(a, b, line, other)

  prove every keeper in a.kept_by { keeper.is_bypassed or b.verdict_on(keeper.line) == :accepted }
  prove every keeper in b.kept_by { keeper.is_bypassed or a.verdict_on(keeper.line) == :accepted }
}

proof fn tallies_stay_alike(
  a: EventTally,
  b: EventTally,
  next_a: EventTally,
  next_b: EventTally,
  by_a: Decision,
  by_b: Decision,
  line: Int,
  other: Int,
) {
  require tallies_accept_alike(a, b, line, other), decisions_accept_alike(by_a, by_b, line, other)
  require next_a.has_counted(a, by_a), next_b.has_counted(b, by_b)
  claim tallies_accept_alike(next_a, next_b, line, other)
}

proof fn event_sums_alike(a: [EventTally], b: [EventTally], line: Int, other: Int) {
  require a.size == b.size,
    every block in 0..a.size { tallies_accept_alike(a[block], b[block], line, other) }
  claim a.sum(tally => tally.accepted()) == b.sum(tally => tally.accepted())
  claim unique_in(a, line) == unique_in(b, line)
    and overlap_in(a, line, other) == overlap_in(b, line, other)
}

proof fn line_sums_alike(a: [Tally], b: [Tally]) {
  require a.size == b.size, every block in 0..a.size { a[block].accepted() == b[block].accepted() }
  claim a.sum(tally => tally.accepted()) == b.sum(tally => tally.accepted())
}
