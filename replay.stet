// Getting a run back from its record: replaying it under a menu, or reopening it without one.

part of prescale

// Runs fresh counters over a record's counts, and returns the run that made it, which can then go
// on. It fails unless a run of this menu could have made the record. So a calibration record can't
// be replayed under a production menu.
pub fn Run.replay(take menu: Menu, record: Record) -> Run fails Problem {
  claim succeeds == record.is_possible_under(menu)
  claim if fails problem { record.justifies_refusing_replay(problem, menu) }
  claim if succeeds {
    result.menu == menu
      and result.event_tallies == record.event_tallies
      and result.lines.size == record.lines.size
      and every number, line in result.lines { line.is_recorded_by(record.lines[number]) }
  }

  if record.lines.size != menu.lines.size {
    fail :wrong_line_count(menu.lines.size, record.lines.size)
  }

  lines = record.replay_lines_under(menu)
  record.check_events()
  Run { menu, lines, block: record.event_tallies.size - 1, event_tallies: record.event_tallies }
}

// Returns the run that made a record, with a menu that's made from the record and bans bypass. So a
// calibration record is refused, and needs a replay under a menu from `with_bypass`.
pub fn Run.reopen(record: Record) -> Run fails Problem {
  claim succeeds == (record.is_possible() and not record.has_bypassed_line())
  claim if fails problem { record.justifies_refusing_reopen(problem) }
  claim if succeeds {
    result.event_tallies == record.event_tallies
      and result.lines.size == record.lines.size
      and every number, line in result.lines { line.is_recorded_by(record.lines[number]) }
  }

  // The menu has the record's lines in order, each with its name and its prescale in block 0.
  claim if succeeds {
    result.menu.lines.size == record.lines.size and every number, line in result.menu.lines {
      line.name == record.lines[number].name
        and record.lines[number].blocks.first()?.prescale == line.prescale
    }
  }

  // Whatever the record says, this is no way into bypass.
  claim if succeeds {
    not result.menu.allows_bypass and every line in result.lines { not line.is_bypassed }
  }

  menu = Menu.new(record.lines.map(line => menu_line_of(line)))
  lines = record.replay_lines()
  record.check_events()

  // This comes last, so that a damaged record isn't taken for a calibration record.
  if record.lines.find_where(line => line.is_bypassed) is some(number) {
    fail :calibration_record(number)
  }

  Run { menu, lines, block: record.event_tallies.size - 1, event_tallies: record.event_tallies }
}

// A line with no blocks is refused later, and until then only its name matters.
fn menu_line_of(line: LineRecord) -> MenuLine {
  MenuLine { name: line.name, prescale: line.blocks.first()?.prescale else line.next_prescale }
}

// Replays each line in turn, and checks it against the menu. That can't be a pass of its own, since
// a refusal names the first line that has any fault.
fn Record.replay_lines_under(self, menu: Menu) -> List<Line> fails Problem {
  proved require menu.lines.size == @lines.size
  claim succeeds == every number in 0..@lines.size {
    @is_line_consistent(number) and @line_matches_menu(number, menu)
  }

  claim if fails problem { @justifies_refusing_replay(problem, menu) }
  claim if succeeds { @holds_records_of(result) }

  var lines = List<Line>()
  for number, recorded in @lines {
    @check_block_count(number)
    if not menu.matches(number, recorded) { fail :differs_from_menu(number) }
    lines.push(replay_line(number, recorded))
  }

  lines
}

// Replays each line in turn, with no menu to check it against.
fn Record.replay_lines(self) -> List<Line> fails Problem {
  claim succeeds == every number in 0..@lines.size { @is_line_consistent(number) }
  claim if fails problem { @has_inconsistency(problem) }
  claim if succeeds { @holds_records_of(result) }

  var lines = List<Line>()
  for number, recorded in @lines {
    @check_block_count(number)
    lines.push(replay_line(number, recorded))
  }

  lines
}

fn Record.check_block_count(self, number: Size) fails Problem {
  require number < @lines.size

  blocks = @lines[number].blocks.size
  if blocks == 0 { fail :wrong_block_count(number) }

  // The record can't show which of the two is damaged.
  if blocks != @lines[0].blocks.size {
    fail :block_counts_differ(number, @lines[0].blocks.size, blocks)
  }
}

fn replay_line(number: Size, recorded: LineRecord) -> Line fails Problem {
  require recorded.blocks.size > 0

  Line.replay(recorded) catch e { fail :impossible_tally(number, e.block) }
}

fn Record.check_events(self) fails Problem {
  proved require @lines.size > 0, every line in @lines { line.blocks.size == @lines[0].blocks.size }
  claim succeeds == @are_event_tallies_possible()
  claim if fails problem { @has_inconsistency(problem) }

  blocks = @lines[0].blocks.size
  if @event_tallies.size != blocks { fail :wrong_event_tally_count(blocks, @event_tallies.size) }
  for block in 0..blocks {
    if not @events_agree_with_lines(block) { fail :impossible_events(block) }
  }
}

fn Menu.matches(self, number: Size, recorded: LineRecord) -> Bool {
  require number < @lines.size, recorded.blocks.size > 0

  line = @lines[number]
  recorded.name == line.name
    and recorded.blocks[0].prescale == line.prescale
    and recorded.is_bypassed == @bypassed.has(line.name)
}

// Nothing more can be asked of whole events. Single offers could have made the rest of each line's
// tally, and events that fired no line could have made up the count that was offered.
fn Record.events_agree_with_lines(self, block: Size) -> Bool {
  proved require block < @event_tallies.size, every line in @lines { block < line.blocks.size }
  claim result == @are_events_possible(block)

  shares = @event_tallies[block].shares(@lines.size) else return false
  for number, line in @lines {
    if not line.blocks[block].includes(shares[number]) { return false }
  }

  true
}

// The claims above are written in terms of these definitions, which are never compiled.

// A run of this menu could have made the record.
pub spec fn Record.is_possible_under(self, menu: Menu) -> Bool {
  @lines.size == menu.lines.size
    and every number in 0..@lines.size {
      @is_line_consistent(number) and @line_matches_menu(number, menu)
    }
    and @are_event_tallies_possible()
}

// A run of some menu could have made the record.
pub spec fn Record.is_possible(self) -> Bool {
  @makes_a_menu()
    and (every number in 0..@lines.size { @is_line_consistent(number) })
    and @are_event_tallies_possible()
}

spec fn Record.makes_a_menu(self) -> Bool {
  @lines.size > 0 and every i in 0..@lines.size {
    every j in 0..i { @lines[i].name != @lines[j].name }
  }
}

pub spec fn Record.has_bypassed_line(self) -> Bool {
  any line in @lines { line.is_bypassed }
}

spec fn Record.are_event_tallies_possible(self) -> Bool {
  require @lines.size > 0

  @event_tallies.size == @lines[0].blocks.size
    and every block in 0..@event_tallies.size { @are_events_possible(block) }
}

spec fn Record.are_events_possible(self, block: Int) -> Bool {
  require 0 <= block < @event_tallies.size

  events = @event_tallies[block]
  events.is_possible_with(@lines.size) and every number, line in @lines {
    block < line.blocks.size and events.agrees_with(number, line.blocks[block])
  }
}

// All that's asked of a line, apart from matching a menu.
spec fn Record.is_line_consistent(self, number: Int) -> Bool {
  require 0 <= number < @lines.size

  line = @lines[number]
  line.blocks.size > 0
    and line.blocks.size == @lines[0].blocks.size
    and obey_rules(line.blocks, line.is_bypassed)
}

spec fn Record.line_matches_menu(self, number: Int, menu: Menu) -> Bool {
  @lines.get(number) is some(line)
    and line.blocks.size > 0
    and menu.describes(number, line.name, line.blocks[0].prescale, line.is_bypassed)
}

spec fn Record.holds_records_of(self, lines: [Line]) -> Bool {
  lines.size == @lines.size and every number, line in lines { line.is_recorded_by(@lines[number]) }
}

// What a replay's refusal says about the record is true.
pub spec fn Record.justifies_refusing_replay(self, problem: Problem, menu: Menu) -> Bool {
  match problem {
    :wrong_line_count(in_menu, in_record) =>
      in_menu == menu.lines.size and in_record == @lines.size and in_menu != in_record
    :differs_from_menu(number) => @lines.get(number) is some(line)
      and line.blocks.size > 0
      and not menu.describes(number, line.name, line.blocks[0].prescale, line.is_bypassed)
    else => @has_inconsistency(problem)
  }
}

// What reopening's refusal says about the record is true. The caller gave no menu, so no reason
// that speaks of theirs can be.
pub spec fn Record.justifies_refusing_reopen(self, problem: Problem) -> Bool {
  match problem {
    :no_lines => @lines.size == 0
    :duplicate_name(name) => @lines.count(line => line.name == name) >= 2
    :calibration_record(number) => @is_possible()
      and @lines.get(number) is some(line)
      and line.is_bypassed
      and every earlier in 0..number { not @lines[earlier].is_bypassed }
    else => @makes_a_menu() and @has_inconsistency(problem)
  }
}

// The record disagrees with itself in this way, so both calls may give it as their reason.
spec fn Record.has_inconsistency(self, problem: Problem) -> Bool {
  match problem {
    :wrong_block_count(number) => @lines.get(number) is some(line) and line.blocks.size == 0
    :block_counts_differ(number, line_0_blocks, line_blocks) => @lines.get(number) is some(line)
      and line_0_blocks == @lines[0].blocks.size
      and line_blocks == line.blocks.size
      and line_0_blocks != line_blocks
      and min(line_0_blocks, line_blocks) > 0
      and every earlier in 0..number { @lines[earlier].blocks.size == line_0_blocks }
    :impossible_tally(number, block) =>
      @lines.get(number) is some(line) and line.first_breaks_rules_in(block)
    :wrong_event_tally_count(blocks, tallies) => @lines.size > 0
      and blocks == @lines[0].blocks.size
      and tallies == @event_tallies.size
      and blocks != tallies
    :impossible_events(block) =>
      0 <= block < @event_tallies.size and not @are_events_possible(block)
    else => false
  }
}

// Earlier names for the two definitions of a true refusal. They're public, so a caller's claims may
// use them, and wouldn't build if they went.
pub spec fn Record.has_problem(self, problem: Problem, menu: Menu) -> Bool {
  @justifies_refusing_replay(problem, menu)
}

pub spec fn Record.cannot_reopen_for(self, problem: Problem) -> Bool {
  @justifies_refusing_reopen(problem)
}
