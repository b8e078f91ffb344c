// Whole events, each of which is offered to all the lines that it fired.

part of prescale

// An event's number, which is only a label, and the lines that it fired, in any order.
pub data Event { number: u64, fired: List<Int> }

// Offers a whole event, as one candidate on each line that it fired. Those may be in any order. The
// time that it takes depends on them alone.
pub fn Run.offer_event(edit self, event: u64, fired: [Int]) -> Decision fails Problem {
  claim succeeds == (old self).can_take_event(fired, [])
  claim if fails { self == old self }
  claim if fails problem { @refuses_event(fired, [], problem) }

  // Each line that it fired takes it as one candidate, and the answer says what that line did.
  claim if succeeds {
    every number, line in @lines {
      before = old @lines[number]
      if fired.has(number) {
        line.has_taken(before, event) and result.verdict_on(number) == before.next_verdict()
      } else {
        line == before and result.verdict_on(number) == :vetoed
      }
    }
  }

  claim if succeeds {
    result.event == event and in_menu_order(result.kept_by, @lines.size)
  }

  // It counts once for the menu, and in the open block alone.
  claim if succeeds {
    @event_tallies[@block].has_counted(old @event_tallies[@block], result)
  }

  claim @event_tallies[..@block] == old @event_tallies[..@block]

  lines = @check_event(fired, [], Map())

  var kept_by = List<Keeper>()
  for at, line in lines {
    invariant @lines.size == old @lines.size and in_menu_order(kept_by, @lines.size)
    invariant every keeper in kept_by { at > 0 and keeper.line <= lines[at - 1] }
    invariant every number in 0..@lines.size {
      before = old @lines[number]
      if lines[..at].has(number) {
        @lines[number].has_taken(before, event)
          and verdict_among(kept_by, number) == before.next_verdict()
      } else {
        @lines[number] == before and verdict_among(kept_by, number) == :vetoed
      }
    }

    verdict = @lines[line].offer(event)
    if verdict != :vetoed {
      kept_by.push(Keeper { line, is_bypassed: verdict == :bypassed })
    }
  }

  answer = Decision { event, kept_by }
  @event_tallies[@block].add(answer)
  answer
}

// Offers whole events in order, and returns the decisions on those that were kept. If any would be
// refused, they all are, with the first one's reason.
pub fn Run.offer_events(edit self, events: [Event]) -> List<Decision> fails Problem {
  claim same as Run.offer_each_event
  claim succeeds == (old self).can_take_events(events, events.size)
  claim if fails { self == old self }
  claim if fails problem { @refuses_events(events, problem) }
  claim if succeeds { @has_counted(old self, events) }
  claim if succeeds {
    every number, line in @lines {
      line.current.kept == old @lines[number].current.kept + share_of(result, number)
    }
  }

  // The plain version gets as far as the first event that the check refuses, and fails there too.
  prove every i in 0..=events.size {
    if @can_take_events(events, i) {
      Run.offer_each_event.after(i).trial.has_counted(self, events[..i])
    }
  } by {
    if i > 0 and @can_take_events(events, i) {
      checking_ahead(
        self,
        Run.offer_each_event.after(i - 1).trial,
        events[..i - 1],
        events[i - 1].fired,
      )
    }
  }

  prove every i in 0..events.size {
    every problem: Problem {
      if @can_take_events(events, i) and @refuses_event(events[i].fired, events[..i], problem) {
        Run.offer_each_event.after(i).trial.refuses_event(events[i].fired, [], problem)
      }
    }
  } by {
    if @can_take_events(events, i) {
      checking_ahead(self, Run.offer_each_event.after(i).trial, events[..i], events[i].fired)
    }
  }

  @check_events(events)

  var kept = List<Decision>()
  for at, event in events {
    invariant @has_counted(old self, events[..at])
    invariant every number, line in @lines {
      line.current.kept == old @lines[number].current.kept + share_of(kept, number)
    }

    invariant self == Run.offer_each_event.after(at).trial
      and kept == Run.offer_each_event.after(at).kept

    proof checking_ahead(old self, self, events[..at], event.fired)
    answer = @offer_event(event.number, event.fired)
    if answer.verdict() != :vetoed { kept.push(answer) }
  }

  kept
}

// The plain version of offer_events. It works on a copy, so that a refusal changes nothing.
fn Run.offer_each_event(edit self, events: [Event]) -> List<Decision> fails Problem {
  var trial = copy self, kept = List<Decision>()
  for event in events {
    answer = trial.offer_event(event.number, event.fired)
    if answer.verdict() != :vetoed { kept.push(answer) }
  }

  self = trial
  kept
}

// Returns the whole events that a block saw and kept, or none if that block hasn't begun.
pub fn Run.event_tally(self, block: Int) -> read EventTally? { @event_tallies.get(block) }

fn Run.check_events(self, events: [Event]) fails Problem {
  claim succeeds == @can_take_events(events, events.size)
  claim if fails problem { @refuses_events(events, problem) }

  // This is a Map, since a List would make a small batch pay for every line of the menu.
  var earlier_on = Map<Int, Size>()
  for at, event in events {
    invariant @can_take_events(events, at)
    invariant every line: Int {
      (earlier_on.get(line) else 0) == times_fired(events[..at], line)
    }

    lines = @check_event(event.fired, events[..at], earlier_on)
    for done, line in lines {
      invariant every each: Int {
        (earlier_on.get(each) else 0)
          == times_fired(events[..at], each) + if lines[..done].has(each) { 1 } else { 0 }
      }

      earlier_on.get_or_insert(line, 0) += 1
    }
  }
}

// Checks an event that will come after the earlier ones, and returns its lines in the menu's order.
fn Run.check_event(self, fired: [Int], earlier: [Event], earlier_on: Map<Int, Size>) -> List<Int>
    fails Problem {
  proved require every line: Int { (earlier_on.get(line) else 0) == times_fired(earlier, line) }
  claim succeeds == @can_take_event(fired, earlier)
  claim if fails problem { @refuses_event(fired, earlier, problem) }
  claim if succeeds {
    every line: Int { result.has(line) == fired.has(line) }
  }

  claim if succeeds {
    every i, line in result {
      every j in 0..i { result[j] < line }
    }
  }

  lines = fired.sorted()
  for at, line in lines {
    invariant every i in 0..at { @fault_on(lines[i], fired, earlier) is none }
    invariant every i in 0..at {
      every j in i + 1..lines.size { lines[i] < lines[j] }
    }

    is_repeated = lines.get(at + 1) == line
    proof repeats_are_adjacent(lines, at)
    prove is_repeated == (fired.count_of(line) > 1)
    prove every other in fired { other >= line or @fault_on(other, fired, earlier) is none }

    @check_room(line, (earlier_on.get(line) else 0) + 1)
    if is_repeated { fail :repeated_line(line) }
  }

  if earlier.size >= Int.max_value() - @event_tallies[@block].offered { fail :too_many_events }
  lines
}

proof fn repeats_are_adjacent(lines: [Int], at: Int) {
  require 0 <= at < lines.size, every i in 0..at { lines[i] < lines[at] }
  require every i in 0..lines.size {
    every j in 0..i { lines[j] <= lines[i] }
  }

  claim (lines.count_of(lines[at]) > 1) == (at + 1 < lines.size and lines[at + 1] == lines[at])
}

// The claims above are written in terms of these definitions, which are never compiled.

pub spec fn times_fired(events: [Event], line: Int) -> Int {
  events.count(event => event.fired.has(line))
}

// What's wrong with one of an event's lines, if the earlier events are offered first.
pub spec fn Run.fault_on(self, line: Int, fired: [Int], earlier: [Event]) -> Problem? {
  if not @can_take(line, times_fired(earlier, line) + 1) { return @refusal_on(line) }
  if fired.count_of(line) > 1 { :repeated_line(line) } else { none }
}

pub spec fn Run.can_take_event(self, fired: [Int], earlier: [Event]) -> Bool {
  @event_tallies[@block].offered + earlier.size + 1 < 1 << 63
    and every line in fired { @fault_on(line, fired, earlier) is none }
}

// The problem is that of the lowest line at fault, or if there's none, that the block is full.
pub spec fn Run.refuses_event(self, fired: [Int], earlier: [Event], problem: Problem) -> Bool {
  if every line in fired { @fault_on(line, fired, earlier) is none } {
    return problem == :too_many_events and not @can_take_event(fired, earlier)
  }

  any line in fired {
    @fault_on(line, fired, earlier) == problem
      and every other in fired { other >= line or @fault_on(other, fired, earlier) is none }
  }
}

// None of the first `count` events would be refused.
pub spec fn Run.can_take_events(self, events: [Event], count: Int) -> Bool {
  count <= events.size and every at in 0..count { @can_take_event(events[at].fired, events[..at]) }
}

// The problem is that of the first event that would be refused.
pub spec fn Run.refuses_events(self, events: [Event], problem: Problem) -> Bool {
  any at in 0..events.size {
    @can_take_events(events, at) and @refuses_event(events[at].fired, events[..at], problem)
  }
}

// This is `before`, in the same block, with these events in its counts.
pub spec fn Run.has_counted(self, before: Run, events: [Event]) -> Bool {
  @menu == before.menu
    and @block == before.block
    and @lines.size == before.lines.size
    and @event_tallies[@block].offered == before.event_tallies[@block].offered + events.size
    and every number, line in @lines {
      line.is_in_same_block(before.lines[number])
        and line.current.candidates
          == before.lines[number].current.candidates + times_fired(events, number)
    }
}

// To check an event ahead of the earlier ones is to check it once they've been offered.
proof fn checking_ahead(before: Run, after: Run, earlier: [Event], fired: [Int]) {
  require after.has_counted(before, earlier)
  claim after.can_take_event(fired, []) == before.can_take_event(fired, earlier)
  claim every problem: Problem {
    after.refuses_event(fired, [], problem) == before.refuses_event(fired, earlier, problem)
  }

  prove every line in fired {
    after.fault_on(line, fired, []) == before.fault_on(line, fired, earlier)
  }
}
