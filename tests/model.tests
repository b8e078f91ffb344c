// Compares the package with a model that's written from the spec's words. The model has no counter:
// it lists every candidate, and looks back through the list to decide on the next.

import json
import prescale { Menu, MenuLine, Record, Run, Verdict }

// The ranges are small, so that steps often meet on one line and repeat a prescale.
type LineNumber = Int where 0 <= it < 2
type SmallPrescale = Int where 1 <= it <= 5
type BatchSize = Int where 0 <= it <= 12

type Step =
  | offer(LineNumber)
  | batch(LineNumber, BatchSize)
  | schedule(SmallPrescale, SmallPrescale)
  | next_block
  | save_and_replay

data Candidate { line: Int, block: Int, event: u64, verdict: Verdict }

data Model {
  bypassed_line: Int?,
  prescales: List<(Int, Int)>,  // One pair for each block so far.
  scheduled: (Int, Int)? = none,
  candidates: List<Candidate> = [],
}

fn Model.prescale(self, line: Int, block: Int) -> Int {
  if line == 0 { @prescales[block].0 } else { @prescales[block].1 }
}

fn Model.candidates_since_reset(self, line: Int) -> Int {
  var reset = @prescales.size - 1
  while reset > 0 and @prescale(line, reset - 1) == @prescale(line, reset) { reset -= 1 }
  @candidates.count(each => each.line == line and each.block >= reset)
}

// Makes up the next candidate. It's accepted if it makes k / N one larger.
fn Model.offer(edit self, line: Int) -> Candidate {
  block = @prescales.size - 1
  n = @prescale(line, block)
  k = @candidates_since_reset(line)
  verdict: Verdict = if (k + 1) / n > k / n {
    :accepted
  } else if @bypassed_line == line {
    :bypassed
  } else {
    :vetoed
  }

  candidate = Candidate { line, block, event: u64(1000 + @candidates.size), verdict }
  @candidates.push(candidate)
  candidate
}

fn kept_among(candidates: [Candidate]) -> List<(u64, Bool)> {
  candidates
    .filter(each => each.verdict != :vetoed)
    .map(each => (each.event, each.verdict == :bypassed))
}

fn expect_same_tallies(run: Run, model: Model) {
  expect run.block == model.prescales.size - 1
  for line in 0..2 {
    for block in 0..model.prescales.size {
      tally = run.lines[line].tally(block) else panic("the block is missing")
      seen = model.candidates.filter(each => each.line == line and each.block == block)
      expect tally.prescale == model.prescale(line, block) and tally.candidates == seen.size
      expect tally.accepted() == seen.count(each => each.verdict == :accepted)
      expect tally.bypassed() == seen.count(each => each.verdict == :bypassed)
      expect tally.kept.map(kept => (kept.event, kept.is_bypassed)) == kept_among(seen)
    }
  }
}

test "a run agrees with the model" (
  first: (SmallPrescale, SmallPrescale),
  bypassed_line: LineNumber?,
  steps: List<Step>,
) {
  lines = [MenuLine { name: "a", prescale: first.0 }, MenuLine { name: "b", prescale: first.1 }]
  var menu = Menu.new(copy lines[..], allows_bypass: true)
  if bypassed_line is some(line) { menu = menu.with_bypass([lines[line].name]) }

  var run = Run.new(menu), model = Model { bypassed_line, prescales: [(first.0, first.1)] }
  for step in steps {
    match step {
      :offer(line) => {
        candidate = model.offer(line)
        expect run.offer(line, candidate.event) == candidate.verdict
      }
      :batch(line, size) => {
        var batch = List<Candidate>()
        for _ in 0..size { batch.push(model.offer(line)) }
        kept = run.offer_batch(line, batch.map(each => each.event))
        expect kept.map(each => (each.event, each.is_bypassed)) == kept_among(batch)
      }
      :schedule(a, b) => {
        run.schedule([a, b])
        model.scheduled = (a, b)
      }
      :next_block => {
        run.next_block()
        model.prescales.push(model.scheduled.take() else model.prescales[model.prescales.size - 1])
      }
      :save_and_replay =>
        run = Run.replay(menu, json.decode_strict<Record>(json.encode(run.record())))
    }

    for line in 0..2 {
      expect run.lines[line].counter.value
        == model.candidates_since_reset(line) % model.prescale(line, run.block)
    }
  }

  expect_same_tallies(run, model)
}
