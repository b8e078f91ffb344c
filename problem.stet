// The reasons for which a call can be refused.

part of prescale

// Why a call was refused. A call that's refused changes nothing. Each case begins with the calls
// that give it, and an Int with no label is a line's number, unless its case says otherwise.
//
// Callers match on these cases, so their names and order stay as they are, and a new one goes last.
pub type Problem =
  // Menu.new, reopen: the menu or the record has no lines.
  | no_lines
  // Menu.new, reopen: two lines have this name.
  | duplicate_name(Text)
  // line_number, with_bypass: no line has this name.
  | unknown_name(Text)
  // Any offer, overlap: the menu has no such line.
  | unknown_line(Int)
  // Any offer: it would take this line's candidates in the open block past 2^63 - 1.
  | block_is_full(Int)
  // schedule: there isn't exactly one prescale for each line.
  | wrong_prescale_count(lines: Size, prescales: Size)
  // with_bypass: the menu wasn't made with `allows_bypass: true`.
  | bypass_banned
  // replay: the menu and the record have different numbers of lines.
  | wrong_line_count(menu: Size, record: Size)
  // replay, reopen: this line of the record has no blocks at all. A line that has some, but a
  // different number from line 0, gives block_counts_differ.
  | wrong_block_count(Int)
  // replay: this line's name, prescale in block 0 or bypass isn't what the menu says.
  | differs_from_menu(Int)
  // replay, reopen: no counter could have made this tally, after the line's earlier ones.
  | impossible_tally(line: Int, block: Int)
  // offer_event, offer_events: an event names this line twice.
  | repeated_line(Int)
  // offer_event, offer_events: it would take the open block's whole events past 2^63 - 1.
  | too_many_events
  // replay, reopen: the lines all have `blocks` blocks, and the whole events have `tallies`.
  | wrong_event_tally_count(blocks: Size, tallies: Size)
  // replay, reopen: this block's whole events contradict themselves or the lines' tallies.
  | impossible_events(block: Int)
  // report, overlap, overlap_table: the range's first block comes after its last.
  | backward_range(first: Int, last: Int)
  // report, overlap, overlap_table: the block of this number is negative or hasn't begun.
  | unknown_block(Int)
  // report, overlap, overlap_table: a sum over the range is past 2^63 - 1.
  | sum_too_large
  // replay, reopen: this line and line 0 have different numbers of blocks. Either may be at fault.
  | block_counts_differ(line: Int, line_0_blocks: Size, line_blocks: Size)
  // reopen: the record is sound, but has a bypassed line, so it needs a replay.
  | calibration_record(first_bypassed: Int)

pub Problem is Shown {
  fn text(self) -> Text {
    match self {
      :no_lines => "a run needs at least one trigger line"
      :duplicate_name(name) => "two trigger lines are named {name}"
      :unknown_name(name) => "no trigger line is named {name}"
      :unknown_line(line) => "there is no trigger line {line}"
      :block_is_full(line) => "trigger line {line} can't count that many candidates in one block"
      :wrong_prescale_count(lines, prescales) =>
        "{prescales.with_noun("prescale", "prescales")} for {lines.with_noun("line", "lines")}"
      :bypass_banned => "this menu bans bypassing the prescale veto"
      :wrong_line_count(menu, record) =>
        "the record has {record.with_noun("line", "lines")}, and the menu has {menu}"
      :wrong_block_count(line) => "the record of line {line} has the wrong number of blocks"
      :differs_from_menu(line) =>
        "the record of line {line} differs from the menu in its name, first prescale or bypass"
      :impossible_tally(line, block) =>
        "line {line} can't have kept what the record says in block {block}"
      :repeated_line(line) => "an event names trigger line {line} twice"
      :too_many_events => "the menu can't count that many whole events in one block"
      :wrong_event_tally_count(blocks, tallies) =>
        "the record has whole events for {tallies.with_noun("block", "blocks")}, and not {blocks}"
      :impossible_events(block) =>
        "the menu can't have kept the whole events that the record says in block {block}"
      :backward_range(first, last) => "blocks {first} to {last} run backward"
      :unknown_block(block) => "block {block} hasn't begun"
      :sum_too_large => "a sum over those blocks is too large to count"
      :block_counts_differ(line, line_0_blocks, line_blocks) =>
        "in the record, line 0 has {line_0_blocks.with_noun("block", "blocks")}"
          + " and line {line} has {line_blocks}"
      :calibration_record(line) =>
        "this is a calibration record, whose first bypassed line is line {line},"
          + " and it needs a replay under a menu that bypasses the same lines"
    }
  }
}
