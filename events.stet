// Whole events, each of which is offered to all the lines that it fired.

part of prescale

// Offers a whole event, as one candidate on each line that it fired. Those may be in any order. The
// time that it takes depends on them alone.
pub fn Run.offer_event(edit self, event: u64, fired: [Int]) -> Decision fails Problem {
  lines = fired.sorted()
  @check_event(lines)

  var kept_by = List<Keeper>()
  for line in lines {
    verdict = @lines[line].offer(event)
    if verdict != :vetoed {
      kept_by.push(Keeper { line, is_bypassed: verdict == :bypassed })
    }
  }

  answer = Decision { event, kept_by }
  @event_tallies[@block].add(answer)
  answer
}

// Returns the whole events that a block saw and kept, or none if that block hasn't begun.
pub fn Run.event_tally(self, block: Int) -> read EventTally? { @event_tallies.get(block) }

// The lines are sorted, so one that's named twice is next to itself.
fn Run.check_event(self, lines: [Int]) fails Problem {
  for at, line in lines {
    @check_room(line, 1)
    if at > 0 and lines[at - 1] == line { fail :repeated_line(line) }
  }

  if @event_tallies[@block].offered == Int.max_value() { fail :too_many_events }
}
