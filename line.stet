// One trigger line: its counter, and what it has seen and kept.

import json { Json }
import ./counter { Count, Counter, Prescale }

// What a line did with a candidate. `bypassed` means that the prescale vetoed it, and it was kept
// anyway for calibration.
pub type Verdict = accepted | vetoed | bypassed

// An event that a line kept. Its number is the caller's, and is never looked at.
pub data Kept { event: u64, is_bypassed: Bool = false }

// What one line saw and kept in one luminosity block.
pub data Tally { prescale: Prescale, candidates: Count = 0, kept: List<Kept> = [] }

// Counts the events that the prescale accepted.
pub fn Tally.accepted(self) -> Int { @kept.count(each => not each.is_bypassed) }

// Counts the events that were kept only because the veto was bypassed.
pub fn Tally.bypassed(self) -> Int { @kept.count(each => each.is_bypassed) }

// One line's part of an accept record. Its last block is the one that was still open.
pub data LineRecord { name: Text, is_bypassed: Bool, blocks: List<Tally>, next_prescale: Prescale }

pub LineRecord is Json

// No counter could have made a record's tally for this block.
internal data ImpossibleTally { block: Int }

pub type Line {
  pub readonly name: Text,
  pub readonly is_bypassed: Bool,
  pub readonly counter: Counter,
  pub readonly finished: List<Tally>,  // The blocks that have ended, from block 0 on.
  pub readonly current: Tally,
  pub readonly next_prescale: Prescale,  // What the next block will use.
}
  claim @counter.prescale == @current.prescale
  claim @counter.value == @candidates_since_reset() % @current.prescale
  claim obey_rules(@finished, @is_bypassed)
  claim @current.obeys_rules(@finished, @is_bypassed)

pub Line is Equal

internal fn Line.new(name: Str, prescale: Prescale, is_bypassed: Bool) -> Line {
  Line {
    name,
    is_bypassed,
    counter: Counter.new(prescale),
    finished: [],
    current: Tally { prescale },
    next_prescale: prescale,
  }
}

// Returns what the line saw and kept in a block, or none if that block hasn't begun.
pub fn Line.tally(self, block: Int) -> read Tally? {
  if block == @finished.size { @current } else { @finished.get(block) }
}

// Whether this block's count can take that many more candidates.
internal fn Line.has_room_for(self, candidates: Size) -> Bool {
  candidates <= Int.max_value() - @current.candidates
}

internal fn Line.offer(edit self, event: u64) -> Verdict {
  require @has_room_for(1)
  claim @is_in_same_block(old self) and @current.candidates == old @current.candidates + 1
  claim (result == :accepted) == (old @counter.value == @counter.prescale - 1)
  claim @counter.value == if result == :accepted { 0 } else { old @counter.value + 1 }
  claim (result == :bypassed) == (@is_bypassed and result != :accepted)
  claim @current.kept == old @current.kept + kept_for(event, result)

  @current.candidates += 1
  is_accepted = @counter.step()
  if not is_accepted and not @is_bypassed { return :vetoed }
  @current.kept.push(Kept { event, is_bypassed: not is_accepted })
  if is_accepted { :accepted } else { :bypassed }
}

// Jumps from one accept to the next, so the vetoed events are never read.
internal fn Line.offer_batch(edit self, events: [u64]) {
  require @has_room_for(events.size)
  claim same as Line.offer_each

  // A bypassed line keeps every event, so it has nothing to jump over.
  if @is_bypassed { return @offer_each(events) }

  prove every i in 0..=events.size {
    Line.offer_each.after(i).self.is_in_same_block(self)
      and Line.offer_each.after(i).self.current.candidates == @current.candidates + i
  }

  var at = 0, until_accept = @counter.prescale - @counter.value
  while until_accept <= events.size - at {
    invariant 0 <= at <= events.size and 1 <= until_accept <= @counter.prescale
    invariant @current.kept.size == @current.accepted()
    invariant (@accepted_since_reset() + 1) * @counter.prescale
      == @candidates_since_reset() + at + until_accept
    invariant @current.kept == Line.offer_each.after(at).self.current.kept
    invariant until_accept == @counter.prescale - Line.offer_each.after(at).self.counter.value

    // The plain version vetoes everything that's jumped over.
    prove every i in at..at + until_accept {
      Line.offer_each.after(i).self.current.kept == @current.kept
        and Line.offer_each.after(i).self.counter.value == @counter.prescale - until_accept + i - at
    }

    at += until_accept
    @current.kept.push(Kept { event: events[at - 1] })
    until_accept = @counter.prescale
  }

  prove every i in at..=events.size {
    Line.offer_each.after(i).self.current.kept == @current.kept
      and Line.offer_each.after(i).self.counter.value == @counter.prescale - until_accept + i - at
  }

  @current.candidates += events.size
  _ = @counter.advance(events.size)
}

// The plain version of offer_batch.
internal fn Line.offer_each(edit self, events: [u64]) {
  require @has_room_for(events.size)

  for event in events { _ = @offer(event) }
}

internal fn Line.schedule(edit self, prescale: Prescale) { @next_prescale = prescale }

// The counter carries over unless the prescale changes. If every block reset it, a line that sees
// fewer than N candidates in a block would never accept one.
internal fn Line.next_block(edit self) {
  claim @follows(old self)

  if @next_prescale != @counter.prescale { @counter = Counter.new(@next_prescale) }
  @finished.push(replace(edit @current, Tally { prescale: @next_prescale }))
}

internal fn Line.record(self) -> LineRecord {
  claim @is_recorded_by(result)

  LineRecord {
    name: @name,
    is_bypassed: @is_bypassed,
    blocks: @finished + [@current],
    next_prescale: @next_prescale,
  }
}

internal fn Line.replay(record: LineRecord) -> Line fails ImpossibleTally {
  require record.blocks.size > 0
  claim succeeds == obey_rules(record.blocks, record.is_bypassed)
  claim if succeeds { result.is_recorded_by(record) }

  var counter = Counter.new(record.blocks[0].prescale)
  for block, tally in record.blocks {
    invariant obey_rules(record.blocks[..block], record.is_bypassed)
    invariant counter.prescale == record.blocks[max(block - 1, 0)].prescale
    invariant counter.value
      == candidates_carried(record.blocks[..block], counter.prescale) % counter.prescale

    if tally.prescale != counter.prescale { counter = Counter.new(tally.prescale) }
    proof counter_is_enough(tally, record.blocks[..block], record.is_bypassed)
    if not tally.agrees_with(edit counter, record.is_bypassed) { fail ImpossibleTally { block } }
  }

  last = record.blocks.size - 1
  Line {
    name: record.name,
    is_bypassed: record.is_bypassed,
    counter,
    finished: copy record.blocks[..last],
    current: record.blocks[last],
    next_prescale: record.next_prescale,
  }
}

// Runs the counter over this block's candidates, and returns whether it keeps what the tally says.
fn Tally.agrees_with(self, edit counter: Counter, is_bypassed: Bool) -> Bool {
  require counter.prescale == @prescale
  claim result == @fits_counter(old counter.value, is_bypassed)
  claim counter.prescale == @prescale
  claim if result {
    counter.value == (old counter.value + @candidates) % @prescale
  }

  if not is_bypassed {
    return counter.advance(@candidates) == @kept.size and @accepted() == @kept.size
  }

  for at, kept in @kept {
    invariant counter.prescale == @prescale
    invariant @kept[..at].count(each => not each.is_bypassed) * @prescale + counter.value
      == old counter.value + at
    invariant every i in 0..at {
      @kept[i].is_bypassed == ((old counter.value + i + 1) % @prescale != 0)
    }

    if counter.step() == kept.is_bypassed { return false }
  }

  @kept.size == @candidates
}

// The claims are written in terms of these definitions, which are never compiled.

// The rules for one block of a line, given the blocks before it.
pub spec fn Tally.obeys_rules(self, earlier: [Tally], is_bypassed: Bool) -> Bool {
  carried = candidates_carried(earlier, @prescale)

  // After k candidates since the reset, k / N have been accepted, however many blocks they span.
  // A bypassed line keeps every candidate, and flags all but each Nth. Any other flags nothing.
  accepts_carried(earlier, @prescale) + @accepted() == (carried + @candidates) / @prescale
    and if is_bypassed {
      @kept.size == @candidates
        and every i, kept in @kept { kept.is_bypassed == ((carried + i + 1) % @prescale != 0) }
    } else {
      @kept.size == @accepted()
    }
}

pub spec fn obey_rules(blocks: [Tally], is_bypassed: Bool) -> Bool {
  every block, tally in blocks { tally.obeys_rules(blocks[..block], is_bypassed) }
}

// What a verdict adds to a line's kept events.
pub spec fn kept_for(event: u64, verdict: Verdict) -> [Kept] {
  if verdict == :vetoed { [] } else { [Kept { event, is_bypassed: verdict == :bypassed }] }
}

pub spec fn Line.first_prescale(self) -> Int {
  if @finished.size == 0 { @current.prescale } else { @finished[0].prescale }
}

pub spec fn Line.candidates_since_reset(self) -> Int {
  candidates_carried(@finished, @current.prescale) + @current.candidates
}

pub spec fn Line.accepted_since_reset(self) -> Int {
  accepts_carried(@finished, @current.prescale) + @current.accepted()
}

// The candidates in the unbroken stretch of blocks with this prescale at the end of the list.
spec fn candidates_carried(blocks: [Tally], prescale: Int) -> Int {
  claim result >= 0

  last = blocks.last() else return 0
  if last.prescale != prescale { return 0 }
  candidates_carried(blocks[..blocks.size - 1], prescale) + last.candidates
}

// The accepts in that same stretch.
spec fn accepts_carried(blocks: [Tally], prescale: Int) -> Int {
  last = blocks.last() else return 0
  if last.prescale != prescale { return 0 }
  accepts_carried(blocks[..blocks.size - 1], prescale) + last.accepted()
}

// This is the line as it stands just after the boundary that ended the current block of `before`.
pub spec fn Line.follows(self, before: Line) -> Bool {
  @name == before.name
    and @is_bypassed == before.is_bypassed
    and @finished == before.finished + [before.current]
    and @current.prescale == before.next_prescale
    and @next_prescale == before.next_prescale
    and @current.candidates == 0
    and @current.kept.size == 0
}

// The two differ at most in their counters and in what the current block has seen and kept.
pub spec fn Line.is_in_same_block(self, before: Line) -> Bool {
  @name == before.name
    and @is_bypassed == before.is_bypassed
    and @finished == before.finished
    and @current.prescale == before.current.prescale
    and @next_prescale == before.next_prescale
}

// The two differ only in the prescale that's waiting for the next block.
pub spec fn Line.is_rescheduled(self, before: Line, prescale: Int) -> Bool {
  @name == before.name
    and @is_bypassed == before.is_bypassed
    and @counter == before.counter
    and @finished == before.finished
    and @current == before.current
    and @next_prescale == prescale
}

pub spec fn Line.is_recorded_by(self, record: LineRecord) -> Bool {
  record.name == @name
    and record.is_bypassed == @is_bypassed
    and record.blocks == @finished + [@current]
    and record.next_prescale == @next_prescale
}

// The rules for one block, given only the counter's value when it began.
spec fn Tally.fits_counter(self, value: Int, is_bypassed: Bool) -> Bool {
  @accepted() == (value + @candidates) / @prescale
    and if is_bypassed {
      @kept.size == @candidates
        and every i, kept in @kept { kept.is_bypassed == ((value + i + 1) % @prescale != 0) }
    } else {
      @kept.size == @accepted()
    }
}

// The counter's value is all that a block needs to know of the blocks before it.
proof fn counter_is_enough(tally: Tally, earlier: [Tally], is_bypassed: Bool) {
  require obey_rules(earlier, is_bypassed)

  spec carried = candidates_carried(earlier, tally.prescale)
  claim tally.obeys_rules(earlier, is_bypassed)
    == tally.fits_counter(carried % tally.prescale, is_bypassed)

  prove accepts_carried(earlier, tally.prescale) == carried / tally.prescale
  whole_rounds_drop_out(carried, tally.candidates, tally.prescale)
  prove every i in 0..tally.kept.size {
    (carried + i + 1) % tally.prescale == (carried % tally.prescale + i + 1) % tally.prescale
  } by {
    whole_rounds_drop_out(carried, i + 1, tally.prescale)
  }
}

proof fn whole_rounds_drop_out(carried: Int, more: Int, prescale: Int) {
  require carried >= 0, more >= 0, prescale >= 1
  claim (carried + more) % prescale == (carried % prescale + more) % prescale
  claim (carried + more) / prescale == carried / prescale + (carried % prescale + more) / prescale
}
