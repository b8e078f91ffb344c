// Compares the package with a model that's written from the spec's words. The model has no counter:
// it lists every candidate, and looks back through the list to decide on the next.

import json
import prescale {
  Decision, Event, Keeper, LineReport, Menu, MenuLine, Record, Report, Run, Verdict,
}

// The ranges are small, so that steps often meet on one line and repeat a prescale.
type LineNumber = Int where 0 <= it < 2
type SmallPrescale = Int where 1 <= it <= 5
type BatchSize = Int where 0 <= it <= 12

type Fired = List<LineNumber> where it.size <= 3

type Step =
  | offer(LineNumber)
  | batch(LineNumber, BatchSize)
  | whole_event(Fired)
  | whole_events(Fired, Fired, Fired)
  | schedule(SmallPrescale, SmallPrescale)
  | next_block
  | save_and_replay
  | save_and_reopen

data Candidate { line: Int, block: Int, event: u64, verdict: Verdict }

data WholeEvent { block: Int, event: u64, candidates: List<Candidate> }

data Model {
  bypassed_line: Int?,
  prescales: List<(Int, Int)>,  // One pair for each block so far.
  scheduled: (Int, Int)? = none,
  candidates: List<Candidate> = [],
  whole_events: List<WholeEvent> = [],
}

fn Model.prescale(self, line: Int, block: Int) -> Int {
  if line == 0 { @prescales[block].0 } else { @prescales[block].1 }
}

fn Model.candidates_since_reset(self, line: Int) -> Int {
  var reset = @prescales.size - 1
  while reset > 0 and @prescale(line, reset - 1) == @prescale(line, reset) { reset -= 1 }
  @candidates.count(each => each.line == line and each.block >= reset)
}

// Makes up the next candidate.
fn Model.offer(edit self, line: Int) -> Candidate { @offer_as(line, u64(1000 + @candidates.size)) }

// A candidate is accepted if it makes k / N one larger.
fn Model.offer_as(edit self, line: Int, event: u64) -> Candidate {
  block = @prescales.size - 1
  n = @prescale(line, block)
  k = @candidates_since_reset(line)
  verdict: Verdict = if (k + 1) / n > k / n {
    :accepted
  } else if @bypassed_line == line {
    :bypassed
  } else {
    :vetoed
  }

  candidate = Candidate { line, block, event, verdict }
  @candidates.push(candidate)
  candidate
}

// Makes up the next whole event. Its number is often one that another event or candidate has had.
fn Model.offer_whole(edit self, fired: Fired) -> WholeEvent {
  event = u64(1000 + @candidates.size / 4)
  var candidates = List<Candidate>()
  for line in 0..2 {
    if fired.any(each => each == line) { candidates.push(@offer_as(line, event)) }
  }

  whole = WholeEvent { block: @prescales.size - 1, event, candidates }
  @whole_events.push(whole)
  whole
}

fn repeated_line(fired: Fired) -> Int? {
  [0, 1].first_where(line => fired.count(each => each == line) > 1)
}

fn WholeEvent.is_accepted_by(self, line: Int) -> Bool {
  @candidates.any(each => each.line == line and each.verdict == :accepted)
}

fn WholeEvent.verdict(self) -> Verdict {
  if @is_accepted_by(0) or @is_accepted_by(1) { return :accepted }
  if @candidates.any(each => each.verdict == :bypassed) { :bypassed } else { :vetoed }
}

fn WholeEvent.decision(self) -> Decision {
  kept_by = @candidates
    .filter(each => each.verdict != :vetoed)
    .map(each => Keeper { line: each.line, is_bypassed: each.verdict == :bypassed })
  Decision { event: @event, kept_by }
}

fn decisions_kept(events: [WholeEvent]) -> List<Decision> {
  events.filter(each => each.verdict() != :vetoed).map(each => each.decision())
}

fn Model.report(self, first: Int, last: Int) -> Report {
  events = @whole_events.filter(each => first <= each.block <= last)
  lines = List.filled_by(2, line => {
    seen = @candidates.filter(each => each.line == line and first <= each.block <= last)
    LineReport {
      candidates: seen.size,
      accepted: seen.count(each => each.verdict == :accepted),
      bypassed: seen.count(each => each.verdict == :bypassed),
      unique: events.count(each => each.is_accepted_by(line) and not each.is_accepted_by(1 - line)),
    }
  })

  Report {
    offered: events.size,
    accepted: events.count(each => each.verdict() == :accepted),
    bypassed: events.count(each => each.verdict() == :bypassed),
    lines,
  }
}

fn expect_same_whole_events(run: Run, model: Model) {
  for first in 0..=run.block {
    in_block = model.whole_events.filter(each => each.block == first)
    expect run.event_tally(first)?.kept == decisions_kept(in_block)

    for last in first..=run.block {
      expect run.report(first, last) == model.report(first, last)

      events = model.whole_events.filter(each => first <= each.block <= last)
      for (a, b) in [(0, 0), (0, 1), (1, 0), (1, 1)] {
        both = events.count(each => each.is_accepted_by(a) and each.is_accepted_by(b))
        expect run.overlap(a, b, first, last) == both
        expect run.overlap_table(first, last)[a][b] == both
      }
    }
  }
}

fn kept_among(candidates: [Candidate]) -> List<(u64, Bool)> {
  candidates
    .filter(each => each.verdict != :vetoed)
    .map(each => (each.event, each.verdict == :bypassed))
}

fn expect_same_tallies(run: Run, model: Model) {
  expect run.block == model.prescales.size - 1
  for line in 0..2 {
    for block in 0..model.prescales.size {
      tally = run.lines[line].tally(block) else panic("the block is missing")
      seen = model.candidates.filter(each => each.line == line and each.block == block)
      expect tally.prescale == model.prescale(line, block) and tally.candidates == seen.size
      expect tally.accepted() == seen.count(each => each.verdict == :accepted)
      expect tally.bypassed() == seen.count(each => each.verdict == :bypassed)
      expect tally.kept.map(kept => (kept.event, kept.is_bypassed)) == kept_among(seen)
    }
  }
}

test "a run agrees with the model" (
  first: (SmallPrescale, SmallPrescale),
  bypassed_line: LineNumber?,
  steps: List<Step>,
) {
  lines = [MenuLine { name: "a", prescale: first.0 }, MenuLine { name: "b", prescale: first.1 }]
  var menu = Menu.new(copy lines[..], allows_bypass: true)
  if bypassed_line is some(line) { menu = menu.with_bypass([lines[line].name]) }

  var run = Run.new(menu), model = Model { bypassed_line, prescales: [(first.0, first.1)] }
  for step in steps {
    match step {
      :offer(line) => {
        candidate = model.offer(line)
        expect run.offer(line, candidate.event) == candidate.verdict
      }
      :batch(line, size) => {
        var batch = List<Candidate>()
        for _ in 0..size { batch.push(model.offer(line)) }
        kept = run.offer_batch(line, batch.map(each => each.event))
        expect kept.map(each => (each.event, each.is_bypassed)) == kept_among(batch)
      }
      :whole_event(fired) => {
        lines_fired = fired.map(each => Int(each))
        if repeated_line(fired) is some(line) {
          expect run.offer_event(0, lines_fired) fails :repeated_line(line)
        } else {
          whole = model.offer_whole(fired)
          decision = run.offer_event(whole.event, lines_fired)
          expect decision == whole.decision() and decision.verdict() == whole.verdict()
        }
      }
      :whole_events(a, b, c) => {
        var trial = copy model, wholes = List<WholeEvent>(), batch = List<Event>()
        for fired in [a, b, c] {
          whole = trial.offer_whole(fired)
          wholes.push(whole)
          batch.push(Event { number: whole.event, fired: fired.map(each => Int(each)) })
        }

        if (repeated_line(a) else repeated_line(b) else repeated_line(c)) is some(line) {
          expect run.offer_events(batch) fails :repeated_line(line)
        } else {
          expect run.offer_events(batch) == decisions_kept(wholes)
          model = trial
        }
      }
      :schedule(a, b) => {
        run.schedule([a, b])
        model.scheduled = (a, b)
      }
      :next_block => {
        run.next_block()
        model.prescales.push(model.scheduled.take() else model.prescales[model.prescales.size - 1])
      }
      :save_and_replay =>
        run = Run.replay(menu, json.decode_strict<Record>(json.encode(run.record())))
      :save_and_reopen => {
        record = json.decode_strict<Record>(json.encode(run.record()))
        if bypassed_line is some(line) {
          expect Run.reopen(record) fails :calibration_record(line)
        } else {
          run = Run.reopen(record)
          expect run.record() == record and run.menu.lines == menu.lines
        }
      }
    }

    for line in 0..2 {
      expect run.lines[line].counter.value
        == model.candidates_since_reset(line) % model.prescale(line, run.block)
    }
  }

  expect_same_tallies(run, model)
  expect_same_whole_events(run, model)
}
