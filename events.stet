// Whole events, each of which is offered to all the lines that it fired.

part of prescale

// An event's number, which is only a label, and the lines that it fired, in any order.
pub data Event { number: u64, fired: List<Int> }

// Offers a whole event, as one candidate on each line that it fired. Those may be in any order. The
// time that it takes depends on them alone.
pub fn Run.offer_event(edit self, event: u64, fired: [Int]) -> Decision fails Problem {
  lines = fired.sorted()
  @check_event(lines, 0, Map())

  var kept_by = List<Keeper>()
  for line in lines {
    verdict = @lines[line].offer(event)
    if verdict != :vetoed {
      kept_by.push(Keeper { line, is_bypassed: verdict == :bypassed })
    }
  }

  answer = Decision { event, kept_by }
  @event_tallies[@block].add(answer)
  answer
}

// Offers whole events in order, and returns the decisions on those that were kept. If any would be
// refused, they all are, with the first one's reason.
pub fn Run.offer_events(edit self, events: [Event]) -> List<Decision> fails Problem {
  claim same as Run.offer_each_event

  @check_events(events)

  var kept = List<Decision>()
  for event in events {
    answer = @offer_event(event.number, event.fired)
    if answer.verdict() != :vetoed { kept.push(answer) }
  }

  kept
}

// The plain version of offer_events. It works on a copy, so that a refusal changes nothing.
fn Run.offer_each_event(edit self, events: [Event]) -> List<Decision> fails Problem {
  var trial = copy self, kept = List<Decision>()
  for event in events {
    answer = trial.offer_event(event.number, event.fired)
    if answer.verdict() != :vetoed { kept.push(answer) }
  }

  self = trial
  kept
}

// Returns the whole events that a block saw and kept, or none if that block hasn't begun.
pub fn Run.event_tally(self, block: Int) -> read EventTally? { @event_tallies.get(block) }

fn Run.check_events(self, events: [Event]) fails Problem {
  // This is a Map, since a List would make a small batch pay for every line of the menu.
  var earlier_on = Map<Int, Size>()
  for earlier, event in events {
    @check_event(event.fired.sorted(), earlier, earlier_on)
    for line in event.fired { earlier_on.get_or_insert(line, 0) += 1 }
  }
}

// Checks an event that will come after `earlier` others, which are `earlier_on[line]` candidates on
// each line. Its lines are sorted, so one that's named twice is next to itself.
fn Run.check_event(self, lines: [Int], earlier: Size, earlier_on: Map<Int, Size>) fails Problem {
  for at, line in lines {
    @check_room(line, (earlier_on.get(line) else 0) + 1)
    if at > 0 and lines[at - 1] == line { fail :repeated_line(line) }
  }

  if earlier >= Int.max_value() - @event_tallies[@block].offered { fail :too_many_events }
}
