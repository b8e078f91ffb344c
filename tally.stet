// What a line saw and kept in one block, and the rules that it has to obey.

import ./counter { Count, Counter, Prescale }

// An event that a line kept. Its number is the caller's, and is never looked at.
pub data Kept { event: u64, is_bypassed: Bool }

// What one line saw and kept in one luminosity block.
pub type Tally {
  pub prescale: Prescale,
  pub candidates: Count,
  pub readonly kept: List<Kept>,
  accepts: Count,  // A running count, since a caller may ask for it after every candidate.
}
  claim @accepts == @kept.count(each => not each.is_bypassed)

pub Tally is Equal

// A run makes its own tallies. This is for a record that you've saved in a format of your own.
pub fn Tally.new(prescale: Prescale, candidates: Count = 0, take kept: List<Kept> = []) -> Tally {
  claim result.prescale == prescale and result.candidates == candidates and result.kept == kept

  accepts = kept.count(each => not each.is_bypassed)
  Tally { prescale, candidates, kept, accepts }
}

// A tally as it's saved. The running count is left out, so a file can't contradict its own events.
pub data SavedTally { prescale: Prescale, candidates: Count, kept: List<Kept> }

pub Tally is StandIn {
  fn stand_in(self) -> SavedTally {
    SavedTally { prescale: @prescale, candidates: @candidates, kept: @kept }
  }

  fn from_stand_in(take saved: SavedTally) -> Tally? {
    Tally.new(saved.prescale, saved.candidates, saved.kept)
  }
}

internal fn Tally.keep(edit self, kept: Kept) {
  @kept.push(kept)
  if not kept.is_bypassed { @accepts += 1 }
}

// Counts the events that the prescale accepted.
pub fn Tally.accepted(self) -> Int {
  // The rules below are stated with this count, so it has to be right by itself.
  claim result == @kept.filter(each => not each.is_bypassed).size

  @accepts
}

// Counts the events that were kept only because the veto was bypassed.
pub fn Tally.bypassed(self) -> Int {
  claim result == @kept.count(each => each.is_bypassed)

  // Each kept event is in one of the two counts.
  claim result + @accepted() == @kept.size

  @kept.size - @accepts
}

// Runs the counter over this block's candidates, and returns whether it keeps what the tally says.
internal fn Tally.replay_on(self, edit counter: Counter, is_bypassed: Bool) -> Bool {
  require counter.prescale == @prescale
  claim result == @fits_counter(old counter.value, is_bypassed)
  claim counter.prescale == @prescale
  claim if result {
    counter.value == (old counter.value + @candidates) % @prescale
  }

  if not is_bypassed {
    return counter.advance(@candidates) == @kept.size and @accepted() == @kept.size
  }

  for at, kept in @kept {
    invariant @kept[..at].count(each => not each.is_bypassed) * @prescale + counter.value
      == old counter.value + at
    invariant every i in 0..at {
      @kept[i].is_bypassed == ((old counter.value + i + 1) % @prescale != 0)
    }

    if counter.step() == kept.is_bypassed { return false }
  }

  @kept.size == @candidates
}

// Whether the line kept all of these events, in this order. It may have kept others between them.
internal fn Tally.includes(self, events: [Kept]) -> Bool {
  claim result == is_subsequence(events, @kept)

  var left = events.size
  for at, kept in reverse @kept {
    invariant is_subsequence(events[..left], @kept[..at]) == is_subsequence(events, @kept)

    if left > 0 and events[left - 1] == kept { left -= 1 }
  }

  left == 0
}

// The rules are stated by these definitions, which are never compiled.

// The rules for one block of a line, given the blocks before it.
pub spec fn Tally.obeys_rules(self, earlier: [Tally], is_bypassed: Bool) -> Bool {
  carried = candidates_carried(earlier, @prescale)

  // After k candidates since the reset, k / N have been accepted, however many blocks they span.
  // A bypassed line keeps every candidate, and flags all but each Nth. Any other flags nothing.
  accepts_carried(earlier, @prescale) + @accepted() == (carried + @candidates) / @prescale
    and if is_bypassed {
      @kept.size == @candidates
        and every i, kept in @kept { kept.is_bypassed == ((carried + i + 1) % @prescale != 0) }
    } else {
      @kept.size == @accepted()
    }
}

pub spec fn obey_rules(blocks: [Tally], is_bypassed: Bool) -> Bool {
  every block, tally in blocks { tally.obeys_rules(blocks[..block], is_bypassed) }
}

// The candidates in the unbroken stretch of blocks with this prescale at the end of the list.
pub spec fn candidates_carried(blocks: [Tally], prescale: Int) -> Int {
  claim result >= 0

  last = blocks.last() else return 0
  if last.prescale != prescale { return 0 }
  candidates_carried(blocks[..blocks.size - 1], prescale) + last.candidates
}

// The accepts in that same stretch.
pub spec fn accepts_carried(blocks: [Tally], prescale: Int) -> Int {
  last = blocks.last() else return 0
  if last.prescale != prescale { return 0 }
  accepts_carried(blocks[..blocks.size - 1], prescale) + last.accepted()
}

// Leaving out some of the whole's events, or none, gives the part.
pub spec fn is_subsequence(part: [Kept], whole: [Kept]) -> Bool {
  decreases whole.size

  wanted = part.last() else return true
  last = whole.last() else return false
  is_subsequence(if wanted == last { part[..part.size - 1] } else { part }, whole[..whole.size - 1])
}

// The rules for one block, given only the counter's value when it began.
spec fn Tally.fits_counter(self, value: Int, is_bypassed: Bool) -> Bool {
  @accepted() == (value + @candidates) / @prescale
    and if is_bypassed {
      @kept.size == @candidates
        and every i, kept in @kept { kept.is_bypassed == ((value + i + 1) % @prescale != 0) }
    } else {
      @kept.size == @accepted()
    }
}

// The counter's value is all that a block needs to know of the blocks before it.
internal proof fn counter_is_enough(tally: Tally, earlier: [Tally], is_bypassed: Bool) {
  require obey_rules(earlier, is_bypassed)

  spec carried = candidates_carried(earlier, tally.prescale)
  claim tally.obeys_rules(earlier, is_bypassed)
    == tally.fits_counter(carried % tally.prescale, is_bypassed)

  prove accepts_carried(earlier, tally.prescale) == carried / tally.prescale
}

// Single offers add to a line's tally, and can't take away the whole events that are in it.
internal proof fn subsequence_of_longer(part: [Kept], whole: [Kept], more: [Kept]) {
  require is_subsequence(part, whole)
  claim is_subsequence(part, whole + more)
  decreases more.size

  last = more.last() else return
  subsequence_of_longer(part, whole, more[..more.size - 1])
  shorter_subsequence(part, whole + more[..more.size - 1])
}

proof fn shorter_subsequence(part: [Kept], whole: [Kept]) {
  claim if part.size > 0 and is_subsequence(part, whole) {
    is_subsequence(part[..part.size - 1], whole)
  }

  decreases whole.size

  if part.size > 0 and whole.size > 0 {
    shorter_subsequence(part, whole[..whole.size - 1])
    shorter_subsequence(part[..part.size - 1], whole[..whole.size - 1])
  }
}
