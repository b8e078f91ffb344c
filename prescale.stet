// Deterministic prescale counters for simulated trigger streams.
//
// A Run holds one counter for each line of a trigger menu. A line with prescale N accepts every Nth
// candidate that it's offered, and new prescales take effect only when a luminosity block begins.

pub module

must be proved
must not panic

import ./counter
import ./line as trigger_line { kept_for }

pub type Count = counter.Count
pub type Counter = counter.Counter
pub type Prescale = counter.Prescale
pub type Kept = trigger_line.Kept
pub type Line = trigger_line.Line
pub type Tally = trigger_line.Tally
pub type Verdict = trigger_line.Verdict

// The trigger lines, with the prescales that they start with. They're numbered from 0, in order.
// A menu bans bypass unless it says otherwise.
pub data Menu { lines: List<MenuLine>, allows_bypass: Bool = false }
pub data MenuLine { name: Text, prescale: Prescale }

// Why a call was refused. A call that's refused changes nothing.
pub type Problem =
  | no_lines
  | duplicate_name(Text)
  | unknown_name(Text)
  | unknown_line(Int)
  | block_is_full(Int)
  | wrong_prescale_count(lines: Size, prescales: Size)
  | bypass_banned

pub Problem is Shown {
  fn text(self) -> Text {
    match self {
      :no_lines => "a run needs at least one trigger line"
      :duplicate_name(name) => "two trigger lines are named {name}"
      :unknown_name(name) => "no trigger line is named {name}"
      :unknown_line(line) => "there is no trigger line {line}"
      :block_is_full(line) => "trigger line {line} can't count that many candidates in one block"
      :wrong_prescale_count(lines, prescales) =>
        "{prescales.with_noun("prescale", "prescales")} for {lines.with_noun("line", "lines")}"
      :bypass_banned => "this menu bans bypassing the prescale veto"
    }
  }
}

// `block` is the number of the current luminosity block, from 0.
pub type Run { pub readonly lines: List<Line>, pub readonly block: Size }
  claim @lines.size > 0
  claim every line in @lines { line.finished.size == @block }

  // A change of prescale never takes effect in the middle of a block.
  claim every pub method except [next_block] {
    @block == old @block and @lines.size == old @lines.size and every number, line in @lines {
      line.counter.prescale == old @lines[number].counter.prescale
    }
  }

  // Bypass is chosen when a run starts, and nothing turns it on or off later.
  claim every pub method {
    every number, line in @lines { line.is_bypassed == old @lines[number].is_bypassed }
  }

pub Run is Equal

// Starts a production run, at block 0.
pub fn Run.new(menu: Menu) -> Run fails Problem {
  claim succeeds == menu.is_valid()
  claim if succeeds {
    result.is_start_of(menu) and every line in result.lines { not line.is_bypassed }
  }

  start_run(menu, [])
}

// Starts a calibration run, in which the named lines keep every candidate. Their counters run as
// usual, and each event that the prescale would have vetoed is flagged as bypassed.
pub restricted fn Run.with_bypass(menu: Menu, bypassed: [Text]) -> Run fails Problem {
  weakens "The named lines also keep the events that their prescales veto."
  claim succeeds
    == (menu.allows_bypass and menu.is_valid() and every name in bypassed { menu.has_line(name) })
  claim if succeeds {
    result.is_start_of(menu)
      and every line in result.lines { line.is_bypassed == bypassed.has(line.name) }
  }

  if not menu.allows_bypass { fail :bypass_banned }
  for name in bypassed {
    if not menu.has_line(name) { fail :unknown_name(name) }
  }

  start_run(menu, bypassed)
}

fn Menu.has_line(self, name: Str) -> Bool { @lines.any(line => line.name == name) }

fn start_run(menu: Menu, bypassed: [Text]) -> Run fails Problem {
  check_names(menu.lines.map(line => line.name))
  lines = menu.lines.map(line => Line.new(line.name, line.prescale, bypassed.has(line.name)))
  Run { lines, block: 0 }
}

fn check_names(names: [Text]) fails Problem {
  claim succeeds == are_valid_names(names)

  if names.is_empty() { fail :no_lines }

  var seen = Set<Text>()
  for at, name in names {
    invariant every other: Text { seen.has(other) == names[..at].has(other) }
    invariant every i in 0..at {
      every j in 0..i { names[i] != names[j] }
    }

    if seen.has(name) { fail :duplicate_name(name) }
    seen.add(name)
  }
}

// Returns the number by which the other calls know a line.
pub fn Run.line_number(self, name: Str) -> Size fails Problem {
  claim fails == not @lines.any(line => line.name == name)
  claim if succeeds { result < @lines.size and @lines[result].name == name }

  @lines.find_where(line => line.name == name) else fail :unknown_name(name)
}

// Offers one candidate to a line.
pub fn Run.offer(edit self, line: Int, event: u64) -> Verdict fails Problem {
  claim succeeds == (old self).can_take(line, 1)
  claim if fails { self == old self }
  claim @only_line_changed(old self, line)

  // The Nth candidate since the reset is accepted, and the 2Nth, and so on, and no others.
  claim if succeeds {
    after = @lines[line]
    (result == :accepted) == (after.candidates_since_reset() % after.current.prescale == 0)
  }

  // What isn't accepted is bypassed on a bypassed line, and vetoed on any other.
  claim if succeeds and result != :accepted { (result == :bypassed) == @lines[line].is_bypassed }

  claim if succeeds {
    before = old @lines[line]
    after = @lines[line]
    after.is_in_same_block(before)
      and after.current.candidates == before.current.candidates + 1
      and after.current.kept == before.current.kept + kept_for(event, result)
  }

  @check_room(line, 1)
  @lines[line].offer(event)
}

// Offers candidates to a line in order, and returns those that it kept. The time that it takes
// depends on how many are kept, and not on how many are offered.
pub fn Run.offer_batch(edit self, line: Int, events: [u64]) -> List<Kept> fails Problem {
  claim same as Run.offer_each

  @check_room(line, events.size)
  kept_before = @lines[line].current.kept.size

  // The run's plain version takes the line through the same states as the line's own does.
  prove every i in 0..=events.size {
    stepped = Run.offer_each.after(i).self
    stepped.block == @block
      and stepped.only_line_changed(self, line)
      and stepped.lines[line] == Line.offer_each.given(@lines[line], events).after(i).self
      and stepped.lines[line].current.candidates == @lines[line].current.candidates + i
      and stepped.lines[line].current.kept
        == @lines[line].current.kept + Run.offer_each.after(i).kept
  }

  @lines[line].offer_batch(events)
  copy @lines[line].current.kept[kept_before..]
}

// The plain version of offer_batch.
fn Run.offer_each(edit self, line: Int, events: [u64]) -> List<Kept> fails Problem {
  @check_room(line, events.size)

  var kept = List<Kept>()
  for event in events {
    verdict = @offer(line, event)
    if verdict != :vetoed { kept.push(Kept { event, is_bypassed: verdict == :bypassed }) }
  }

  kept
}

fn Run.check_room(self, line: Int, candidates: Size) fails Problem {
  if not (0 <= line < @lines.size) { fail :unknown_line(line) }
  if not @lines[line].has_room_for(candidates) { fail :block_is_full(line) }
}

// Sets the prescales for the next block, one for each line in the menu's order. They replace any
// that were scheduled earlier in this block.
pub fn Run.schedule(edit self, prescales: [Prescale]) fails Problem {
  claim fails == (prescales.size != @lines.size)
  claim if fails { self == old self }
  claim if succeeds {
    every number, line in @lines { line.is_rescheduled(old @lines[number], prescales[number]) }
  }

  if prescales.size != @lines.size { fail :wrong_prescale_count(@lines.size, prescales.size) }
  for number, edit line in @lines { line.schedule(prescales[number]) }
}

// Ends the current block and begins the next, with the prescales that were last scheduled. A line
// is reset if its prescale changes, and otherwise goes on counting.
pub fn Run.next_block(edit self) {
  claim @block == old @block + 1 and @lines.size == old @lines.size
  claim every number, line in @lines { line.follows(old @lines[number]) }

  for edit line in @lines { line.next_block() }
  @block += 1
}

// The claims above are written in terms of these definitions, which are never compiled.

// There's at least one name, and no two are the same.
spec fn are_valid_names(names: [Text]) -> Bool {
  names.size > 0 and every i in 0..names.size {
    every j in 0..i { names[i] != names[j] }
  }
}

pub spec fn Menu.is_valid(self) -> Bool { are_valid_names(@lines.map(line => line.name)) }

// The run has the menu's lines and prescales, and has seen nothing yet.
pub spec fn Run.is_start_of(self, menu: Menu) -> Bool {
  @block == 0 and @lines.size == menu.lines.size and every number, line in @lines {
    line.name == menu.lines[number].name
      and line.next_prescale == menu.lines[number].prescale
      and line.current.prescale == line.next_prescale
      and line.current.candidates == 0
  }
}

// The line exists, and its count for this block would still fit in an Int.
pub spec fn Run.can_take(self, line: Int, candidates: Int) -> Bool {
  0 <= line < @lines.size and @lines[line].current.candidates + candidates < 1 << 63
}

pub spec fn Run.only_line_changed(self, before: Run, line: Int) -> Bool {
  @lines.size == before.lines.size
    and every other in 0..@lines.size { other == line or @lines[other] == before.lines[other] }
}
