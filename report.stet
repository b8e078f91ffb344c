// What the menu kept over a range of blocks, and each line's share of it.

part of prescale

// The first three counts are of whole events. The lines are in the menu's order.
pub data Report { offered: Count, accepted: Count, bypassed: Count, lines: List<LineReport> }

// The first three counts are summed from the line's tallies, so they include single offers.
// `unique` counts the whole events that this line accepted and no other did.
pub data LineReport { candidates: Count, accepted: Count, bypassed: Count, unique: Count }

// Reports on the blocks from first to last, both included. The last may be the open one.
pub fn Run.report(self, first: Int, last: Int) -> Report fails Problem {
  claim succeeds == (0 <= first <= last <= @block and @sums_fit(first, last))
  claim if fails problem { problem == (@range_problem(first, last) else :sum_too_large) }
  claim if succeeds {
    tallies = @event_tallies[first..last + 1]
    result.offered == tallies.sum(tally => tally.offered)
      and result.accepted == tallies.sum(tally => tally.accepted())
      and result.bypassed == tallies.sum(tally => tally.bypassed())
  }

  claim if succeeds {
    result.lines.size == @lines.size and every number, line in result.lines {
      line.sums_up(@lines[number].tallies(first, last))
        and line.unique == unique_in(@event_tallies[first..last + 1], number)
    }
  }

  @check_range(first, last)

  tallies = @event_tallies[first..last + 1]
  var offered: Count = 0, accepted: Count = 0, bypassed: Count = 0
  for at, tally in tallies {
    invariant offered == tallies[..at].sum(each => each.offered)
    invariant accepted == tallies[..at].sum(each => each.accepted())
    invariant bypassed == tallies[..at].sum(each => each.bypassed())

    offered = add_up(offered, tally.offered)
    accepted = add_up(accepted, tally.accepted())
    bypassed = add_up(bypassed, tally.bypassed())
  }

  var lines = List<LineReport>()
  for number, unique in @unique_counts(first, last) {
    lines.push(report_on(@lines[number], first, last, unique))
  }

  Report { offered, accepted, bypassed, lines }
}

// Counts the whole events that both lines accepted, in the blocks from first to last.
pub fn Run.overlap(self, line: Int, other: Int, first: Int, last: Int) -> Count fails Problem {
  claim succeeds
    == (0 <= first <= last <= @block
      and 0 <= line < @lines.size
      and 0 <= other < @lines.size
      and overlap_in(@event_tallies[first..last + 1], line, other) < 1 << 63)
  claim if fails problem {
    problem
      == (@range_problem(first, last)
        else @line_problem(line)
        else @line_problem(other)
        else :sum_too_large)
  }

  claim if succeeds {
    result == overlap_in(@event_tallies[first..last + 1], line, other)
  }

  @check_range(first, last)
  @check_line(line)
  @check_line(other)

  tallies = @event_tallies[first..last + 1]
  var overlap: Count = 0
  for at, tally in tallies {
    invariant overlap == overlap_in(tallies[..at], line, other)

    in_block = tally.kept.count(each => each.is_accepted_by(line) and each.is_accepted_by(other))
    overlap = add_up(overlap, in_block)
  }

  overlap
}

// Returns every pair's overlap in the blocks from first to last, as `result[line][other]`. It reads
// the kept events once, where `overlap` reads them for each pair.
pub fn Run.overlap_table(self, first: Int, last: Int) -> List<List<Count>> fails Problem {
  claim succeeds == (0 <= first <= last <= @block and @overlaps_fit(first, last))
  claim if fails problem { problem == (@range_problem(first, last) else :sum_too_large) }
  claim if succeeds {
    is_square(result, @lines.size) and every line in 0..@lines.size {
      every other in 0..@lines.size {
        result[line][other] == overlap_in(@event_tallies[first..last + 1], line, other)
      }
    }
  }

  @check_range(first, last)

  tallies = @event_tallies[first..last + 1]
  var rows = List.filled(@lines.size, List<Count>.filled(@lines.size, 0))
  for at, tally in tallies {
    for done, kept in tally.kept {
      invariant is_square(rows, @lines.size) and every line in 0..@lines.size {
        every other in 0..@lines.size {
          rows[line][other]
            == overlap_in(tallies[..at], line, other)
              + overlap_among(tally.kept[..done], line, other)
        }
      }

      count_pairs(edit rows, kept.kept_by)
    }
  }

  rows
}

// Adds one event to the overlap of each pair of lines that accepted it.
fn count_pairs(edit rows: List<List<Count>>, keepers: [Keeper]) fails Problem {
  proved require is_square(rows, rows.size) and in_menu_order(keepers, rows.size)
  claim is_square(rows, old rows.size)
  claim if succeeds {
    every line in 0..rows.size {
      every other in 0..rows.size {
        rows[line][other]
          == old rows[line][other] + accepts_by(keepers, line) * accepts_by(keepers, other)
      }
    }
  }

  claim if fails {
    fails :sum_too_large and any line in 0..rows.size {
      any other in 0..rows.size {
        old rows[line][other] + accepts_by(keepers, line) * accepts_by(keepers, other) >= 1 << 63
      }
    }
  }

  for at, keeper in keepers {
    invariant is_square(rows, old rows.size) and every line in 0..rows.size {
      every other in 0..rows.size {
        rows[line][other]
          == old rows[line][other] + accepts_by(keepers[..at], line) * accepts_by(keepers, other)
      }
    }

    if not keeper.is_bypassed { count_accepts(edit rows[keeper.line], keepers) }
  }
}

fn count_accepts(edit row: List<Count>, keepers: [Keeper]) fails Problem {
  proved require in_menu_order(keepers, row.size)
  claim row.size == old row.size
  claim if succeeds {
    every line in 0..row.size { row[line] == old row[line] + accepts_by(keepers, line) }
  }

  claim if fails {
    fails :sum_too_large
      and any line in 0..row.size { old row[line] + accepts_by(keepers, line) >= 1 << 63 }
  }

  for keeper in keepers {
    if not keeper.is_bypassed { row[keeper.line] = add_up(row[keeper.line], 1) }
  }
}

fn Run.check_range(self, first: Int, last: Int) fails Problem {
  if first > last { fail :backward_range(first, last) }
  if first < 0 { fail :unknown_block(first) }
  if last > @block { fail :unknown_block(last) }
}

// One pass over the kept events serves every line.
fn Run.unique_counts(self, first: Size, last: Size) -> List<Count> fails Problem {
  require first <= last <= @block
  claim if succeeds {
    result.size == @lines.size
      and every line, count in result { count == unique_in(@event_tallies[first..last + 1], line) }
  }

  claim if fails {
    fails :sum_too_large
      and any line in 0..@lines.size { unique_in(@event_tallies[first..last + 1], line) >= 1 << 63 }
  }

  tallies = @event_tallies[first..last + 1]
  var counts = List<Count>.filled(@lines.size, 0)
  for at, tally in tallies {
    for done, kept in tally.kept {
      invariant every line in 0..counts.size {
        counts[line] == unique_in(tallies[..at], line) + unique_among(tally.kept[..done], line)
      }

      line = kept.only_accepting_line() else continue
      prove counts[line] < unique_in(tallies[..at + 1], line) <= unique_in(tallies, line)
      counts[line] = add_up(counts[line], 1)
    }
  }

  counts
}

fn report_on(line: Line, first: Size, last: Size, unique: Count) -> LineReport fails Problem {
  require first <= last <= line.finished.size
  claim succeeds == sums_fit(line.tallies(first, last))
  claim if fails { fails :sum_too_large }
  claim if succeeds {
    result.sums_up(line.tallies(first, last)) and result.unique == unique
  }

  spec tallies = line.tallies(first, last)
  var candidates: Count = 0, accepted: Count = 0, bypassed: Count = 0
  for block in first..last + 1 {
    invariant candidates == tallies[..block - first].sum(each => each.candidates)
    invariant accepted == tallies[..block - first].sum(each => each.accepted())
    invariant bypassed == tallies[..block - first].sum(each => each.bypassed())

    tally = line.begun_tally(block)
    candidates = add_up(candidates, tally.candidates)
    accepted = add_up(accepted, tally.accepted())
    bypassed = add_up(bypassed, tally.bypassed())
  }

  LineReport { candidates, accepted, bypassed, unique }
}

fn add_up(total: Count, count: Count) -> Count fails Problem {
  total.checked_add(count) else fail :sum_too_large
}

// The claims above are written in terms of these definitions, which are never compiled.

pub spec fn Run.range_problem(self, first: Int, last: Int) -> Problem? {
  if first > last { return :backward_range(first, last) }
  if first < 0 {
    :unknown_block(first)
  } else if last > @block {
    :unknown_block(last)
  } else {
    none
  }
}

pub spec fn Run.line_problem(self, line: Int) -> Problem? {
  if 0 <= line < @lines.size { none } else { :unknown_line(line) }
}

pub spec fn LineReport.sums_up(self, tallies: [Tally]) -> Bool {
  @candidates == tallies.sum(tally => tally.candidates)
    and @accepted == tallies.sum(tally => tally.accepted())
    and @bypassed == tallies.sum(tally => tally.bypassed())
}

pub spec fn unique_among(decisions: [Decision], line: Int) -> Int {
  decisions.count(each => each.is_accepted_only_by(line))
}

pub spec fn unique_in(tallies: [EventTally], line: Int) -> Int {
  tallies.sum(tally => unique_among(tally.kept, line))
}

pub spec fn overlap_among(decisions: [Decision], line: Int, other: Int) -> Int {
  decisions.count(
    each => each.verdict_on(line) == :accepted and each.verdict_on(other) == :accepted
  )
}

pub spec fn overlap_in(tallies: [EventTally], line: Int, other: Int) -> Int {
  tallies.sum(tally => overlap_among(tally.kept, line, other))
}

// One if the line accepted the event, and else zero.
spec fn accepts_by(keepers: [Keeper], line: Int) -> Int {
  if verdict_among(keepers, line) == :accepted { 1 } else { 0 }
}

pub spec fn is_square(rows: [List<Count>], size: Int) -> Bool {
  rows.size == size and every row in rows { row.size == size }
}

pub spec fn Run.overlaps_fit(self, first: Int, last: Int) -> Bool {
  require 0 <= first <= last <= @block

  every line in 0..@lines.size {
    every other in 0..@lines.size {
      overlap_in(@event_tallies[first..last + 1], line, other) < 1 << 63
    }
  }
}

// No sum in the report is past 2^63 - 1.
pub spec fn Run.sums_fit(self, first: Int, last: Int) -> Bool {
  require 0 <= first <= last <= @block

  tallies = @event_tallies[first..last + 1]
  tallies.sum(tally => tally.offered) < 1 << 63
    and tallies.sum(tally => tally.accepted()) < 1 << 63
    and tallies.sum(tally => tally.bypassed()) < 1 << 63
    and every number, line in @lines {
      sums_fit(line.tallies(first, last)) and unique_in(tallies, number) < 1 << 63
    }
}

pub spec fn sums_fit(tallies: [Tally]) -> Bool {
  tallies.sum(tally => tally.candidates) < 1 << 63
    and tallies.sum(tally => tally.accepted()) < 1 << 63
    and tallies.sum(tally => tally.bypassed()) < 1 << 63
}
