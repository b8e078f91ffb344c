// What the menu saw and kept of whole events in one block.

import ./counter { Count }
import ./decision { Decision }
import ./tally { Kept }

// The whole events of one luminosity block. Offers to a single line aren't among them.
pub type EventTally {
  pub offered: Count,
  pub readonly kept: List<Decision>,
  accepts: Count,  // A running count, since a caller may ask for it after every event.
}
  claim @accepts == @kept.count(decision => decision.verdict() == :accepted)

pub EventTally is Equal

// A run makes its own tallies. This is for a record that you've saved in a format of your own.
pub fn EventTally.new(offered: Count = 0, take kept: List<Decision> = []) -> EventTally {
  accepts = kept.count(decision => decision.verdict() == :accepted)
  EventTally { offered, kept, accepts }
}

// A tally as it's saved. The running count is left out, so a file can't contradict its own events.
pub data SavedEventTally { offered: Count, kept: List<Decision> }

pub EventTally is StandIn {
  fn stand_in(self) -> SavedEventTally { SavedEventTally { offered: @offered, kept: @kept } }

  fn from_stand_in(take saved: SavedEventTally) -> EventTally? {
    EventTally.new(saved.offered, saved.kept)
  }
}

internal fn EventTally.add(edit self, decision: Decision) {
  require @offered < Int.max_value()

  @offered += 1
  verdict = decision.verdict()
  if verdict != :vetoed { @kept.push(decision) }
  if verdict == :accepted { @accepts += 1 }
}

// Counts the whole events that at least one line accepted.
pub fn EventTally.accepted(self) -> Int { @accepts }

// Counts the whole events that were kept only because a veto was bypassed.
pub fn EventTally.bypassed(self) -> Int { @kept.size - @accepts }

// Returns each line's share of the kept events, as that line's own tally would list them. Returns
// none if no menu with that many lines could have made this tally.
internal fn EventTally.shares(self, lines: Size) -> List<List<Kept>>? {
  if @kept.size > @offered { return none }

  var shares = List.filled(lines, List<Kept>())
  for decision in @kept {
    if not decision.is_kept_among(lines) { return none }
    for keeper in decision.kept_by {
      shares[keeper.line].push(Kept { event: decision.event, is_bypassed: keeper.is_bypassed })
    }
  }

  shares
}
