// One trigger line: its counter, and what it has seen and kept.

import json { Json }
import ./counter { Counter, Prescale }
import ./tally {
  Kept, SavedTally, Tally, accepts_carried, candidates_carried, counter_is_enough, obey_rules,
}

// What a line did with a candidate. `bypassed` means that the prescale vetoed it, and it was kept
// anyway for calibration.
pub type Verdict = accepted | vetoed | bypassed

// One line's part of an accept record. Its last block is the one that was still open.
pub data LineRecord { name: Text, is_bypassed: Bool, blocks: List<Tally>, next_prescale: Prescale }

pub LineRecord is Json

// A line's record as it's saved.
pub data SavedLine {
  name: Text,
  is_bypassed: Bool,
  blocks: List<SavedTally>,
  next_prescale: Prescale,
}

// `saved` and `loaded` do for a line what `stand_in` and `from_stand_in` do for a tally, but only
// Record's own two call them. LineRecord can't have a line for StandIn, since callers have saved it
// as it is, and an old binary List<LineRecord> might no longer load. Before you edit or rename
// either, read the comment on Record's StandIn.
internal fn LineRecord.saved(self) -> SavedLine {
  blocks = @blocks.map(tally => tally.stand_in())
  SavedLine { name: @name, is_bypassed: @is_bypassed, blocks, next_prescale: @next_prescale }
}

internal fn SavedLine.loaded(self) -> LineRecord {
  // This repeats Tally.from_stand_in. No proof needs that, but calling it would make callers run
  // `stet accept` again.
  blocks = @blocks.map(tally => Tally.new(tally.prescale, tally.candidates, tally.kept))
  LineRecord { name: @name, is_bypassed: @is_bypassed, blocks, next_prescale: @next_prescale }
}

// No counter could have made a record's tally for this block.
internal data ImpossibleTally { block: Int }

pub type Line {
  pub readonly name: Text,
  pub readonly is_bypassed: Bool,
  pub readonly counter: Counter,
  pub readonly finished: List<Tally>,  // The blocks that have ended, from block 0 on.
  pub readonly current: Tally,
  pub readonly next_prescale: Prescale,  // What the next block will use.
}
  claim @counter.prescale == @current.prescale
  claim @counter.value == @candidates_since_reset() % @current.prescale
  claim obey_rules(@finished, @is_bypassed)
  claim @current.obeys_rules(@finished, @is_bypassed)

pub Line is Equal

internal fn Line.new(name: Str, prescale: Prescale, is_bypassed: Bool) -> Line {
  Line {
    name,
    is_bypassed,
    counter: Counter.new(prescale),
    finished: [],
    current: Tally.new(prescale),
    next_prescale: prescale,
  }
}

// Returns what the line saw and kept in a block, or none if that block hasn't begun.
pub fn Line.tally(self, block: Int) -> read Tally? {
  claim result == (@finished + [@current]).get(block)

  if 0 <= block <= @finished.size { @begun_tally(block) } else { none }
}

// A report checks its range once, and then calls this for each block. Through `tally`, which checks
// each time, it takes about a fifth more instructions.
internal fn Line.begun_tally(self, block: Int) -> read Tally {
  require 0 <= block <= @finished.size

  if block == @finished.size { @current } else { @finished[block] }
}

// Whether this block's count can take that many more candidates.
internal fn Line.has_room_for(self, candidates: Size) -> Bool {
  candidates <= Int.max_value() - @current.candidates
}

internal fn Line.offer(edit self, event: u64) -> Verdict {
  require @has_room_for(1)
  claim @is_in_same_block(old self) and @current.candidates == old @current.candidates + 1
  claim (result == :accepted) == (old @counter.value == @counter.prescale - 1)
  claim @counter.value == if result == :accepted { 0 } else { old @counter.value + 1 }
  claim (result == :bypassed) == (@is_bypassed and result != :accepted)
  claim @current.kept == old @current.kept + kept_for(event, result)

  @current.candidates += 1
  is_accepted = @counter.step()
  if not is_accepted and not @is_bypassed { return :vetoed }
  @current.keep(Kept { event, is_bypassed: not is_accepted })
  if is_accepted { :accepted } else { :bypassed }
}

// Jumps from one accept to the next, so the vetoed events are never read.
internal fn Line.offer_batch(edit self, events: [u64]) {
  require @has_room_for(events.size)
  claim same as Line.offer_each
  claim @current.candidates == old @current.candidates + events.size

  // A bypassed line keeps every event, so it has nothing to jump over.
  if @is_bypassed { return @offer_each(events) }

  prove every i in 0..=events.size {
    Line.offer_each.after(i).self.is_in_same_block(self)
      and Line.offer_each.after(i).self.current.candidates == @current.candidates + i
  }

  var at = 0, until_accept = @counter.prescale - @counter.value
  while until_accept <= events.size - at {
    invariant 0 <= at <= events.size and 1 <= until_accept <= @counter.prescale
    invariant @current.kept.size == @current.accepted()
    invariant (@accepted_since_reset() + 1) * @counter.prescale
      == @candidates_since_reset() + at + until_accept
    invariant @current.kept == Line.offer_each.after(at).self.current.kept
    invariant until_accept == @counter.prescale - Line.offer_each.after(at).self.counter.value

    // The plain version vetoes everything that's jumped over.
    prove every i in at..at + until_accept {
      Line.offer_each.after(i).self.current.kept == @current.kept
        and Line.offer_each.after(i).self.counter.value == @counter.prescale - until_accept + i - at
    }

    at += until_accept
    @current.keep(Kept { event: events[at - 1], is_bypassed: false })
    until_accept = @counter.prescale
  }

  prove every i in at..=events.size {
    Line.offer_each.after(i).self.current.kept == @current.kept
      and Line.offer_each.after(i).self.counter.value == @counter.prescale - until_accept + i - at
  }

  @current.candidates += events.size
  _ = @counter.advance(events.size)

  // The jumps have kept k / N. Without this step, the line's rules take a long search.
  prove @accepted_since_reset() == @candidates_since_reset() / @current.prescale
}

// The plain version of offer_batch.
internal fn Line.offer_each(edit self, events: [u64]) {
  require @has_room_for(events.size)
  claim @current.candidates == old @current.candidates + events.size

  for event in events { _ = @offer(event) }
}

internal fn Line.schedule(edit self, prescale: Prescale) { @next_prescale = prescale }

// The counter carries over unless the prescale changes. If every block reset it, a line that sees
// fewer than N candidates in a block would never accept one.
internal fn Line.next_block(edit self) {
  claim @follows(old self)

  if @next_prescale != @counter.prescale { @counter = Counter.new(@next_prescale) }
  @finished.push(replace(edit @current, Tally.new(@next_prescale)))
}

internal fn Line.record(self) -> LineRecord {
  claim @is_recorded_by(result)

  LineRecord {
    name: @name,
    is_bypassed: @is_bypassed,
    blocks: @finished + [@current],
    next_prescale: @next_prescale,
  }
}

internal fn Line.replay(record: LineRecord) -> Line fails ImpossibleTally {
  require record.blocks.size > 0
  claim succeeds == obey_rules(record.blocks, record.is_bypassed)
  claim if succeeds { result.is_recorded_by(record) }
  claim if fails ImpossibleTally { block } { record.first_breaks_rules_in(block) }

  var counter = Counter.new(record.blocks[0].prescale)
  for block, tally in record.blocks {
    // The blocks so far obey the rules, and the counter stands where they left it.
    invariant obey_rules(record.blocks[..block], record.is_bypassed)
    invariant counter.prescale == record.blocks[max(block - 1, 0)].prescale
    invariant counter.value
      == candidates_carried(record.blocks[..block], counter.prescale) % counter.prescale

    if tally.prescale != counter.prescale { counter = Counter.new(tally.prescale) }
    proof counter_is_enough(tally, record.blocks[..block], record.is_bypassed)
    if not tally.replay_on(edit counter, record.is_bypassed) { fail ImpossibleTally { block } }
  }

  last = record.blocks.size - 1
  Line {
    name: record.name,
    is_bypassed: record.is_bypassed,
    counter,
    finished: copy record.blocks[..last],
    current: record.blocks[last],
    next_prescale: record.next_prescale,
  }
}

// The claims are written in terms of these definitions, which are never compiled.

// What a verdict adds to a line's kept events.
pub spec fn kept_for(event: u64, verdict: Verdict) -> [Kept] {
  if verdict == :vetoed { [] } else { [Kept { event, is_bypassed: verdict == :bypassed }] }
}

pub spec fn Line.first_prescale(self) -> Int {
  if @finished.size == 0 { @current.prescale } else { @finished[0].prescale }
}

pub spec fn Line.tallies(self, first: Int, last: Int) -> [Tally] {
  require 0 <= first <= last <= @finished.size

  (@finished + [@current])[first..last + 1]
}

pub spec fn Line.candidates_since_reset(self) -> Int {
  candidates_carried(@finished, @current.prescale) + @current.candidates
}

pub spec fn Line.accepted_since_reset(self) -> Int {
  accepts_carried(@finished, @current.prescale) + @current.accepted()
}

// This is the line as it stands just after the boundary that ended the current block of `before`.
pub spec fn Line.follows(self, before: Line) -> Bool {
  @name == before.name
    and @is_bypassed == before.is_bypassed
    and @finished == before.finished + [before.current]
    and @current.prescale == before.next_prescale
    and @next_prescale == before.next_prescale
    and @current.candidates == 0
    and @current.kept.size == 0
}

// The two differ at most in their counters and in what the current block has seen and kept.
pub spec fn Line.is_in_same_block(self, before: Line) -> Bool {
  @name == before.name
    and @is_bypassed == before.is_bypassed
    and @finished == before.finished
    and @current.prescale == before.current.prescale
    and @next_prescale == before.next_prescale
}

// What the line will do with its next candidate.
pub spec fn Line.next_verdict(self) -> Verdict {
  if @counter.value == @counter.prescale - 1 {
    :accepted
  } else if @is_bypassed {
    :bypassed
  } else {
    :vetoed
  }
}

// This is `before` after one more candidate.
pub spec fn Line.has_taken(self, before: Line, event: u64) -> Bool {
  @is_in_same_block(before)
    and @counter.value
      == (if before.next_verdict() == :accepted { 0 } else { before.counter.value + 1 })
    and @current.candidates == before.current.candidates + 1
    and @current.kept == before.current.kept + kept_for(event, before.next_verdict())
}

// The two differ only in the prescale that's waiting for the next block.
pub spec fn Line.is_rescheduled(self, before: Line, prescale: Int) -> Bool {
  @name == before.name
    and @is_bypassed == before.is_bypassed
    and @counter == before.counter
    and @finished == before.finished
    and @current == before.current
    and @next_prescale == prescale
}

pub spec fn Line.is_recorded_by(self, record: LineRecord) -> Bool {
  record.name == @name
    and record.is_bypassed == @is_bypassed
    and record.blocks == @finished + [@current]
    and record.next_prescale == @next_prescale
}

// This block's tally breaks the rules, and none before it does.
pub spec fn LineRecord.first_breaks_rules_in(self, block: Int) -> Bool {
  0 <= block < @blocks.size
    and obey_rules(@blocks[..block], @is_bypassed)
    and not @blocks[block].obeys_rules(@blocks[..block], @is_bypassed)
}
