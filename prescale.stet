// Deterministic prescale counters for simulated trigger streams.
//
// A Run holds one counter for each line of a trigger menu. A line with prescale N accepts every Nth
// candidate that it's offered.

pub module

must be proved
must not panic

import ./counter
import ./line as trigger_line

pub type Count = counter.Count
pub type Counter = counter.Counter
pub type Prescale = counter.Prescale
pub type Kept = trigger_line.Kept
pub type Line = trigger_line.Line
pub type Tally = trigger_line.Tally
pub type Verdict = trigger_line.Verdict

// The trigger lines, with the prescales that they start with. They're numbered from 0, in order.
pub data Menu { lines: List<MenuLine> }
pub data MenuLine { name: Text, prescale: Prescale }

// Why a call was refused. A call that's refused changes nothing.
pub type Problem =
  | duplicate_name(Text)
  | unknown_name(Text)
  | unknown_line(Int)
  | block_is_full(Int)

pub Problem is Shown {
  fn text(self) -> Text {
    match self {
      :duplicate_name(name) => "two trigger lines are named {name}"
      :unknown_name(name) => "no trigger line is named {name}"
      :unknown_line(line) => "there is no trigger line {line}"
      :block_is_full(line) => "trigger line {line} can't count that many candidates in one block"
    }
  }
}

pub type Run { pub readonly lines: List<Line> }

pub Run is Equal

pub fn Run.new(menu: Menu) -> Run fails Problem {
  check_names(menu.lines.map(line => line.name))
  Run { lines: menu.lines.map(line => Line.new(line.name, line.prescale)) }
}

fn check_names(names: [Text]) fails Problem {
  var seen = Set<Text>()
  for name in names {
    if seen.has(name) { fail :duplicate_name(name) }
    seen.add(name)
  }
}

// Returns the number by which the other calls know a line.
pub fn Run.line_number(self, name: Str) -> Size fails Problem {
  claim fails == not @lines.any(line => line.name == name)
  claim if succeeds { result < @lines.size and @lines[result].name == name }

  @lines.find_where(line => line.name == name) else fail :unknown_name(name)
}

// Offers one candidate to a line.
pub fn Run.offer(edit self, line: Int, event: u64) -> Verdict fails Problem {
  claim succeeds == (old self).can_take(line, 1)
  claim if fails { self == old self }
  claim @only_line_changed(old self, line)

  // The Nth, the 2Nth and so on are accepted, and no others.
  claim if succeeds {
    (result == :accepted) == (@lines[line].current.candidates % @lines[line].current.prescale == 0)
  }

  claim if succeeds {
    before = old @lines[line].current
    after = @lines[line].current
    after.prescale == before.prescale
      and after.candidates == before.candidates + 1
      and after.kept
        == if result == :accepted { before.kept + [Kept { event }] } else { before.kept }
  }

  @check_room(line, 1)
  @lines[line].offer(event)
}

fn Run.check_room(self, line: Int, candidates: Size) fails Problem {
  if not (0 <= line < @lines.size) { fail :unknown_line(line) }
  if not @lines[line].has_room_for(candidates) { fail :block_is_full(line) }
}

// The claims above are written in terms of these definitions, which are never compiled.

// The line exists, and its count for this block would still fit in an Int.
pub spec fn Run.can_take(self, line: Int, candidates: Int) -> Bool {
  0 <= line < @lines.size and @lines[line].current.candidates + candidates < 1 << 63
}

pub spec fn Run.only_line_changed(self, before: Run, line: Int) -> Bool {
  @lines.size == before.lines.size
    and every other in 0..@lines.size { other == line or @lines[other] == before.lines[other] }
}
