// What the menu kept over a range of blocks, and each line's share of it.

part of prescale

// The first three counts are of whole events. The lines are in the menu's order.
pub data Report { offered: Count, accepted: Count, bypassed: Count, lines: List<LineReport> }

// The first three counts are summed from the line's tallies, so they include single offers.
// `unique` counts the whole events that this line accepted and no other did.
pub data LineReport { candidates: Count, accepted: Count, bypassed: Count, unique: Count }

// Reports on the blocks from first to last, both included. The last may be the open one.
pub fn Run.report(self, first: Int, last: Int) -> Report fails Problem {
  @check_range(first, last)

  var offered: Count = 0, accepted: Count = 0, bypassed: Count = 0
  for tally in @event_tallies[first..last + 1] {
    offered = add_up(offered, tally.offered)
    accepted = add_up(accepted, tally.accepted())
    bypassed = add_up(bypassed, tally.bypassed())
  }

  var lines = List<LineReport>()
  for number, unique in @unique_counts(first, last) {
    lines.push(report_on(@lines[number], first, last, unique))
  }

  Report { offered, accepted, bypassed, lines }
}

// Counts the whole events that both lines accepted, in the blocks from first to last.
pub fn Run.overlap(self, line: Int, other: Int, first: Int, last: Int) -> Count fails Problem {
  @check_range(first, last)
  @check_line(line)
  @check_line(other)

  var overlap: Count = 0
  for tally in @event_tallies[first..last + 1] {
    in_block = tally.kept.count(each => each.is_accepted_by(line) and each.is_accepted_by(other))
    overlap = add_up(overlap, in_block)
  }

  overlap
}

fn Run.check_range(self, first: Int, last: Int) fails Problem {
  if first > last { fail :backward_range(first, last) }
  if first < 0 { fail :unknown_block(first) }
  if last > @block { fail :unknown_block(last) }
}

// One pass over the kept events serves every line.
fn Run.unique_counts(self, first: Size, last: Size) -> List<Count> fails Problem {
  require first <= last <= @block

  var counts = List<Count>.filled(@lines.size, 0)
  for tally in @event_tallies[first..last + 1] {
    for kept in tally.kept {
      if kept.only_accepting_line() is some(line) { counts[line] = add_up(counts[line], 1) }
    }
  }

  counts
}

fn report_on(line: Line, first: Size, last: Size, unique: Count) -> LineReport fails Problem {
  require first <= last <= line.finished.size

  var candidates: Count = 0, accepted: Count = 0, bypassed: Count = 0
  for block in first..last + 1 {
    tally = line.begun_tally(block)
    candidates = add_up(candidates, tally.candidates)
    accepted = add_up(accepted, tally.accepted())
    bypassed = add_up(bypassed, tally.bypassed())
  }

  LineReport { candidates, accepted, bypassed, unique }
}

fn add_up(total: Count, count: Count) -> Count fails Problem {
  total.checked_add(count) else fail :sum_too_large
}
