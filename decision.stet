// What the menu did with a whole event.

import ./line { Verdict }

// A line that kept a whole event. `is_bypassed` means that its prescale vetoed the event.
pub data Keeper { line: Int, is_bypassed: Bool }

// The menu's answer for a whole event: the lines that kept it, in the menu's order. The verdict is
// worked out from them, so a saved decision can't contradict itself.
pub data Decision { event: u64, kept_by: List<Keeper> }

// Accepted if any line accepted the event, else bypassed if any line kept it, and else vetoed.
pub fn Decision.verdict(self) -> Verdict {
  if @kept_by.is_empty() { return :vetoed }
  if @kept_by.any(keeper => not keeper.is_bypassed) { :accepted } else { :bypassed }
}

// Whether some line kept the event, and those that did are in a menu of this size, and in its
// order.
internal fn Decision.is_kept_among(self, lines: Size) -> Bool {
  var previous = -1
  for keeper in @kept_by {
    if not (previous < keeper.line < lines) { return false }
    previous = keeper.line
  }

  not @kept_by.is_empty()
}
