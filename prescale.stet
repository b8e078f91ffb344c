// Deterministic prescale counters for simulated trigger streams.
//
// A Run holds one counter for each line of a trigger menu. A line with prescale N accepts every Nth
// candidate that it's offered, and new prescales take effect only when a luminosity block begins.
// A whole event is offered to all the lines that it fired, and counts once for the menu.

pub module

must be proved
must not panic
must terminate

part events, menu, problem, record, replay, report

import bytes { Bytes }
import json { Json }
import ./counter
import ./decision { in_menu_order, verdict_among }
import ./event_tally { share_of }
import ./line as trigger_line { kept_for }
import ./tally { obey_rules, subsequence_of_longer }

pub type Count = counter.Count
pub type Counter = counter.Counter
pub type Prescale = counter.Prescale
pub type Decision = decision.Decision
pub type EventTally = event_tally.EventTally
pub type Keeper = decision.Keeper
pub type Kept = tally.Kept
pub type Line = trigger_line.Line
pub type LineRecord = trigger_line.LineRecord
pub type Tally = tally.Tally
pub type Verdict = trigger_line.Verdict

// The parts of a SavedRecord. They and it are public only because a caller's format can't write or
// read a Record otherwise.
pub type SavedEventTally = event_tally.SavedEventTally
pub type SavedLine = trigger_line.SavedLine
pub type SavedTally = tally.SavedTally

// `block` is the number of the current luminosity block, from 0.
pub type Run {
  pub readonly menu: Menu,
  pub readonly lines: List<Line>,
  pub readonly block: Size,
  pub readonly event_tallies: List<EventTally>,  // One for each block, including the open one.
}
  claim @lines.size == @menu.lines.size
  claim every number, line in @lines {
    @menu.describes(number, line.name, line.first_prescale(), line.is_bypassed)
  }

  claim every line in @lines { line.finished.size == @block }
  claim @event_tallies.size == @block + 1

  // Whole events never contradict the lines' tallies, so a run's own record always replays.
  claim every events in @event_tallies { events.is_possible_with(@lines.size) }
  claim every number, line in @lines { @event_tallies[@block].agrees_with(number, line.current) }
  claim every number, line in @lines {
    every block, tally in line.finished { @event_tallies[block].agrees_with(number, tally) }
  }

  // Offers to a single line aren't whole events.
  claim every pub method except [offer_event, offer_events, next_block] {
    @event_tallies == old @event_tallies
  }

  // A change of prescale never takes effect in the middle of a block.
  claim every pub method except [next_block] {
    @block == old @block and @lines.size == old @lines.size and every number, line in @lines {
      line.counter.prescale == old @lines[number].counter.prescale
    }
  }

  // A run keeps its menu, so nothing turns bypass on or off once it has started.
  claim every pub method { @menu == old @menu }

pub Run is Equal

// Starts a run at block 0.
pub fn Run.new(take menu: Menu) -> Run {
  claim result.menu == menu and result.block == 0
  claim result.event_tallies == [EventTally.new()]
  claim every line in result.lines {
    line.current.candidates == 0 and line.next_prescale == line.current.prescale
  }

  lines = menu.lines.map(line => Line.new(line.name, line.prescale, menu.bypassed.has(line.name)))
  Run { menu, lines, block: 0, event_tallies: [EventTally.new()] }
}

// Offers one candidate to a line.
pub fn Run.offer(edit self, line: Int, event: u64) -> Verdict fails Problem {
  claim succeeds == (old self).can_take(line, 1)
  claim if fails { self == old self }
  claim if fails problem { problem == @refusal_on(line) }
  claim @only_line_changed(old self, line)

  // The Nth candidate since the reset is accepted, and the 2Nth, and so on, and no others.
  claim if succeeds {
    after = @lines[line]
    (result == :accepted) == (after.candidates_since_reset() % after.current.prescale == 0)
  }

  // What isn't accepted is bypassed on a bypassed line, and vetoed on any other.
  claim if succeeds and result != :accepted { (result == :bypassed) == @lines[line].is_bypassed }

  claim if succeeds {
    before = old @lines[line]
    after = @lines[line]
    after.is_in_same_block(before)
      and after.current.candidates == before.current.candidates + 1
      and after.current.kept == before.current.kept + kept_for(event, result)
  }

  @check_room(line, 1)
  spec before = @lines[line].current.kept
  verdict = @lines[line].offer(event)
  proof subsequence_of_longer(
    share_of(@event_tallies[@block].kept, line),
    before,
    kept_for(event, verdict),
  )
  verdict
}

// Offers candidates to a line in order, and returns those that it kept. The time that it takes
// depends on how many are kept, and not on how many are offered.
pub fn Run.offer_batch(edit self, line: Int, events: [u64]) -> List<Kept> fails Problem {
  claim same as Run.offer_each
  claim succeeds == (old self).can_take(line, events.size)
  claim if fails { self == old self }
  claim if fails problem { problem == @refusal_on(line) }
  claim @only_line_changed(old self, line)
  claim if succeeds {
    before = old @lines[line]
    after = @lines[line]
    after.is_in_same_block(before)
      and after.current.candidates == before.current.candidates + events.size
      and after.current.kept == before.current.kept + result
  }

  @check_room(line, events.size)
  kept_before = @lines[line].current.kept.size

  // The run's plain version takes the line through the same states as the line's own does.
  prove every i in 0..=events.size {
    stepped = Run.offer_each.after(i).self
    stepped.block == @block
      and stepped.only_line_changed(self, line)
      and stepped.lines[line] == Line.offer_each.given(@lines[line], events).after(i).self
      and stepped.lines[line].current.candidates == @lines[line].current.candidates + i
      and stepped.lines[line].current.kept
        == @lines[line].current.kept + Run.offer_each.after(i).kept
  }

  spec before = @lines[line].current.kept
  @lines[line].offer_batch(events)

  // So the two end alike. Without these steps, the search takes about twice as long.
  prove @lines[line] == Run.offer_each.after(events.size).self.lines[line]
  prove @lines == Run.offer_each.after(events.size).self.lines

  proof subsequence_of_longer(
    share_of(@event_tallies[@block].kept, line),
    before,
    @lines[line].current.kept[kept_before..],
  )

  copy @lines[line].current.kept[kept_before..]
}

// The plain version of offer_batch.
fn Run.offer_each(edit self, line: Int, events: [u64]) -> List<Kept> fails Problem {
  @check_room(line, events.size)

  var kept = List<Kept>()
  for event in events {
    verdict = @offer(line, event)
    if verdict != :vetoed { kept.push(Kept { event, is_bypassed: verdict == :bypassed }) }
  }

  kept
}

fn Run.check_line(self, line: Int) fails Problem {
  if not (0 <= line < @lines.size) { fail :unknown_line(line) }
}

fn Run.check_room(self, line: Int, candidates: Size) fails Problem {
  @check_line(line)
  if not @lines[line].has_room_for(candidates) { fail :block_is_full(line) }
}

// Sets the prescales for the next block, one for each line in the menu's order. They replace any
// that were scheduled earlier in this block.
pub fn Run.schedule(edit self, prescales: [Prescale]) fails Problem {
  claim fails == (prescales.size != @lines.size)
  claim if fails {
    fails :wrong_prescale_count(lines, given) and lines == @lines.size and given == prescales.size
  }

  claim if fails { self == old self }
  claim if succeeds {
    every number, line in @lines { line.is_rescheduled(old @lines[number], prescales[number]) }
  }

  if prescales.size != @lines.size { fail :wrong_prescale_count(@lines.size, prescales.size) }
  for number, edit line in @lines { line.schedule(prescales[number]) }
}

// Ends the current block and begins the next, with the prescales that were last scheduled. A line
// is reset if its prescale changes, and otherwise goes on counting.
pub fn Run.next_block(edit self) {
  claim @block == old @block + 1 and @lines.size == old @lines.size
  claim every number, line in @lines { line.follows(old @lines[number]) }
  claim @event_tallies == old @event_tallies + [EventTally.new()]

  for edit line in @lines { line.next_block() }
  @event_tallies.push(EventTally.new())
  @block += 1
}

// The claims above are written in terms of these definitions, which are never compiled.

// The line exists, and its count for this block would still fit in an Int.
pub spec fn Run.can_take(self, line: Int, candidates: Int) -> Bool {
  0 <= line < @lines.size and @lines[line].current.candidates + candidates < 1 << 63
}

// Why a line couldn't take its candidates.
pub spec fn Run.refusal_on(self, line: Int) -> Problem {
  if 0 <= line < @lines.size { :block_is_full(line) } else { :unknown_line(line) }
}

pub spec fn Run.only_line_changed(self, before: Run, line: Int) -> Bool {
  @lines.size == before.lines.size
    and every other in 0..@lines.size { other == line or @lines[other] == before.lines[other] }
}
