// One trigger line: its counter, and what it has seen and kept.

import ./counter { Count, Counter, Prescale }

// What a line did with a candidate.
pub type Verdict = accepted | vetoed

// An event that a line kept. Its number is the caller's, and is never looked at.
pub data Kept { event: u64 }

// What one line saw and kept in one luminosity block.
pub data Tally { prescale: Prescale, candidates: Count = 0, kept: List<Kept> = [] }

pub type Line {
  pub readonly name: Text,
  pub readonly counter: Counter,
  pub readonly current: Tally,
}
  claim @counter.prescale == @current.prescale
  claim @counter.value == @current.candidates % @current.prescale
  claim @current.kept.size == @current.candidates / @current.prescale

pub Line is Equal

internal fn Line.new(name: Str, prescale: Prescale) -> Line {
  Line { name, counter: Counter.new(prescale), current: Tally { prescale } }
}

// Whether this block's count can take that many more candidates.
internal fn Line.has_room_for(self, candidates: Size) -> Bool {
  candidates <= Int.max_value() - @current.candidates
}

internal fn Line.offer(edit self, event: u64) -> Verdict {
  require @has_room_for(1)

  @current.candidates += 1
  if not @counter.step() { return :vetoed }
  @current.kept.push(Kept { event })
  :accepted
}
