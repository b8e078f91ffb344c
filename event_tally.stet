// What the menu saw and kept of whole events in one block.

import ./counter { Count }
import ./decision { Decision, in_menu_order, verdict_among }
import ./line { kept_for }
import ./tally { Kept, Tally, is_subsequence }

// The whole events of one luminosity block. Offers to a single line aren't among them.
pub type EventTally {
  pub offered: Count,
  pub readonly kept: List<Decision>,
  accepts: Count,  // A running count, since a caller may ask for it after every event.
}
  claim @accepts == @kept.count(decision => decision.verdict() == :accepted)

pub EventTally is Equal

// A run makes its own tallies. This is for a record that you've saved in a format of your own.
pub fn EventTally.new(offered: Count = 0, take kept: List<Decision> = []) -> EventTally {
  claim result.offered == offered and result.kept == kept

  accepts = kept.count(decision => decision.verdict() == :accepted)
  EventTally { offered, kept, accepts }
}

// A tally as it's saved. The running count is left out, so a file can't contradict its own events.
pub data SavedEventTally { offered: Count, kept: List<Decision> }

pub EventTally is StandIn {
  fn stand_in(self) -> SavedEventTally { SavedEventTally { offered: @offered, kept: @kept } }

  fn from_stand_in(take saved: SavedEventTally) -> EventTally? {
    EventTally.new(saved.offered, saved.kept)
  }
}

internal fn EventTally.add(edit self, decision: Decision) {
  require @offered < Int.max_value()
  claim @has_counted(old self, decision)

  @offered += 1
  verdict = decision.verdict()
  if verdict != :vetoed { @kept.push(decision) }
  if verdict == :accepted { @accepts += 1 }
}

// Counts the whole events that at least one line accepted.
pub fn EventTally.accepted(self) -> Int {
  claim result == @kept.count(decision => decision.verdict() == :accepted)

  @accepts
}

// Counts the whole events that were kept only because a veto was bypassed.
pub fn EventTally.bypassed(self) -> Int {
  claim result + @accepted() == @kept.size
  claim if every decision in @kept { decision.verdict() != :vetoed } {
    result == @kept.count(decision => decision.verdict() == :bypassed)
  }

  @kept.size - @accepts
}

// Returns each line's share of the kept events, as that line's own tally would list them. Returns
// none if no menu with that many lines could have made this tally.
internal fn EventTally.shares(self, lines: Size) -> List<List<Kept>>? {
  claim (result is not none) == @is_possible_with(lines)
  claim if result is some(shares) {
    shares.size == lines and every line in 0..lines { shares[line] == share_of(@kept, line) }
  }

  if @kept.size > @offered { return none }

  var shares = List.filled(lines, List<Kept>())
  for at, decision in @kept {
    if not decision.is_kept_among(lines) { return none }
    for done, keeper in decision.kept_by {
      invariant every line in 0..lines {
        shares[line]
          == share_of(@kept[..at], line)
            + kept_for(decision.event, verdict_among(decision.kept_by[..done], line))
      }

      shares[keeper.line].push(Kept { event: decision.event, is_bypassed: keeper.is_bypassed })
    }
  }

  shares
}

// The claims are written in terms of these definitions, which are never compiled.

// This is `before` with one more event, which it holds unless that was vetoed.
pub spec fn EventTally.has_counted(self, before: EventTally, decision: Decision) -> Bool {
  @offered == before.offered + 1
    and @kept == if decision.kept_by.size == 0 { before.kept[..] } else { before.kept + [decision] }
}

// A menu with that many lines could have made this tally, if its lines' own tallies agree.
pub spec fn EventTally.is_possible_with(self, lines: Int) -> Bool {
  @kept.size <= @offered and every decision in @kept {
    decision.kept_by.size > 0 and in_menu_order(decision.kept_by, lines)
  }
}

// The line's own tally for the block has each whole event that it's said to have kept, in order.
pub spec fn EventTally.agrees_with(self, line: Int, tally: Tally) -> Bool {
  is_subsequence(share_of(@kept, line), tally.kept)
}

// What these whole events added to a line's kept events.
pub spec fn share_of(decisions: [Decision], line: Int) -> [Kept] {
  last = decisions.last() else return []
  share_of(decisions[..decisions.size - 1], line) + kept_for(last.event, last.verdict_on(line))
}
