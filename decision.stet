// What the menu did with a whole event.

import ./line { Verdict }

// A line that kept a whole event. `is_bypassed` means that its prescale vetoed the event.
pub data Keeper { line: Int, is_bypassed: Bool }

// The menu's answer for a whole event: the lines that kept it, in the menu's order. The verdict is
// worked out from them, so a saved decision can't contradict itself.
pub data Decision { event: u64, kept_by: List<Keeper> }

// Accepted if any line accepted the event, else bypassed if any line kept it, and else vetoed.
pub fn Decision.verdict(self) -> Verdict {
  if @kept_by.is_empty() { return :vetoed }
  if @kept_by.any(keeper => not keeper.is_bypassed) { :accepted } else { :bypassed }
}

// Keeping an event by bypass isn't accepting it.
pub fn Decision.is_accepted_by(self, line: Int) -> Bool {
  @kept_by.any(keeper => keeper.line == line and not keeper.is_bypassed)
}

// Returns the line that accepted the event, if just one did.
internal fn Decision.only_accepting_line(self) -> Int? {
  line = (try @kept_by.first_where(keeper => not keeper.is_bypassed)).line
  if @kept_by.all(keeper => keeper.is_bypassed or keeper.line == line) { line } else { none }
}

// Whether some line kept the event, and those that did are in a menu of this size, and in its
// order.
internal fn Decision.is_kept_among(self, lines: Size) -> Bool {
  var previous = -1
  for keeper in @kept_by {
    if not (previous < keeper.line < lines) { return false }
    previous = keeper.line
  }

  not @kept_by.is_empty()
}
