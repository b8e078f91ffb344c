// What the menu did with a whole event.

import ./line { Verdict }

// A line that kept a whole event. `is_bypassed` means that its prescale vetoed the event.
pub data Keeper { line: Int, is_bypassed: Bool }

// The menu's answer for a whole event: the lines that kept it, in the menu's order. The verdict is
// worked out from them, so a saved decision can't contradict itself.
pub data Decision { event: u64, kept_by: List<Keeper> }

// Accepted if any line accepted the event, else bypassed if any line kept it, and else vetoed.
pub fn Decision.verdict(self) -> Verdict {
  claim (result == :accepted) == any keeper in @kept_by { not keeper.is_bypassed }
  claim (result == :vetoed) == (@kept_by.size == 0)

  if @kept_by.is_empty() { return :vetoed }
  if @kept_by.any(keeper => not keeper.is_bypassed) { :accepted } else { :bypassed }
}

// Keeping an event by bypass isn't accepting it.
pub fn Decision.is_accepted_by(self, line: Int) -> Bool {
  claim result == (@verdict_on(line) == :accepted)

  @kept_by.any(keeper => keeper.line == line and not keeper.is_bypassed)
}

// Returns the line that accepted the event, if just one did.
internal fn Decision.only_accepting_line(self) -> Int? {
  claim every line: Int { (result == line) == @is_accepted_only_by(line) }

  line = (try @kept_by.first_where(keeper => not keeper.is_bypassed)).line
  if @kept_by.all(keeper => keeper.is_bypassed or keeper.line == line) { line } else { none }
}

// Whether some line kept the event, and those that did are in a menu of this size, and in its
// order.
internal fn Decision.is_kept_among(self, lines: Size) -> Bool {
  claim result == (@kept_by.size > 0 and in_menu_order(@kept_by, lines))

  var previous = -1
  for keeper in @kept_by {
    if not (previous < keeper.line < lines) { return false }
    previous = keeper.line
  }

  not @kept_by.is_empty()
}

// The claims are written in terms of these definitions, which are never compiled.

// What one line did with the event. A line that it didn't fire counts as having vetoed it.
pub spec fn Decision.verdict_on(self, line: Int) -> Verdict { verdict_among(@kept_by, line) }

pub spec fn verdict_among(keepers: [Keeper], line: Int) -> Verdict {
  if any keeper in keepers { keeper.line == line and not keeper.is_bypassed } { return :accepted }
  if any keeper in keepers { keeper.line == line } { :bypassed } else { :vetoed }
}

pub spec fn Decision.is_accepted_only_by(self, line: Int) -> Bool {
  @verdict_on(line) == :accepted
    and every keeper in @kept_by { keeper.is_bypassed or keeper.line == line }
}

// Each is a line of a menu of this size, and comes after those before it.
pub spec fn in_menu_order(keepers: [Keeper], lines: Int) -> Bool {
  every i, keeper in keepers {
    0 <= keeper.line < lines and every j in 0..i { keepers[j].line < keeper.line }
  }
}
