# Notes

## Open questions about the spec
- Should differing numbers of blocks be named ahead of a record's other faults? As built, lines are checked in order. So if line 0 has an extra block that no counter could have made, the reason names that block of line 0, and not the two numbers.

## Rules that must always hold
1. After k candidates on a line with prescale N, counted from its last reset, exactly k / N (rounded down) have been accepted: the Nth, the 2Nth, and so on.
2. A line's counter always stays between zero and N.
3. A batch gives the same counters and accepts as its candidates would one by one.
4. A change of prescale never takes effect in the middle of a block.
5. An event that the prescale vetoes is kept only on a bypassed line, and then it's flagged. A production menu that bans bypass never gets such an event.
6. A rerun of the same run, or a replay of its record, keeps exactly the same events.
7. `with_bypass` is the only way into bypass. So a menu, a run or a line can never be read from JSON or any other format, except by reopening a record, which never gives a bypassed line.
8. A call that's refused changes nothing, and its reason is true, and never calls a sound line wrong.
9. A whole event counts once for the menu, and is accepted exactly when at least one of its lines accepts it.
10. A whole event leaves every line just as offering it to those lines singly would.
11. Bypass never changes an accepted count, a unique count or an overlap.
12. A reopened run has the very record that it was reopened from.
13. From then on, it keeps the same events as the saved run would have.
14. A record that a run saved loads as that same record, in JSON or in binary.
15. An overlap is the same however it's asked for.

## Other rules
- A line is reset when the run starts, and at a block boundary where its own prescale changes. Otherwise its counter carries over.
- On a bypassed line, only the events that the prescale would have vetoed are flagged. Every Nth candidate is an ordinary accept.
- There's no prescale of 0, so a line can't be switched off. A program that passes a 0 without `Prescale.of` panics.
- A replay starts from the record alone, and needs no stream. A record has no checksum, so a replay only refuses one that no run could have made.
- A record doesn't say whether its menu allowed bypass, so a reopened run's menu always bans it. If the saved run's menu allowed bypass and didn't use it, the two runs differ in that alone.
- Reopening refuses a record for its menu first (no lines, or a repeated name), then for what a replay would refuse, and last for being a calibration record, which never reopens. That reason names the lowest-numbered bypassed line, and says that the record needs a replay under a menu that bypasses the same lines.
- A record's lines are checked in order, and the first fault is the one that's named. A line is checked for having no blocks, then for having as many as line 0, then against the menu, and then for its tallies.
- If a line's number of blocks differs from line 0's, the reason gives both lines and both numbers, and calls neither wrong. A line with no blocks is refused by itself.
- A menu needs at least one line, and its lines' names have to differ.
- Event numbers are only labels. They may repeat or come in any order, and each one that's offered counts as a candidate. A whole event that's offered twice is two events.
- If prescales are scheduled twice in one block, the later set wins. Scheduling the prescale that a line already has doesn't reset it.
- Which lines are bypassed is fixed for a whole run.
- `with_bypass` replaces a menu's bypassed lines. With no names it clears them, and the menu still allows bypass. A menu that bans bypass refuses even that call.
- Two runs are equal only if their menus are, down to `allows_bypass` and the order of the names given to `with_bypass`. Their records can be equal even so.
- A record's JSON needs every field. One that's missing is refused, and never taken for 0, false or empty. A record from before whole events has neither `version` nor `event_tallies`, and loads as a run with no whole events. One that has just one of the two, or a `null` in either, is refused.
- A record can be saved by itself as JSON or in binary, and inside a caller's type in that type's format. In binary too, one with neither of the two new fields is from before whole events, and one with just one is refused. Binary can't tell a field that's none from one that's missing.
- A record's whole events have to be in their lines' tallies, in the same block and order, and with the same flags. Whatever else a tally holds is taken to have been offered singly.
- A line counts up to 2^63 - 1 candidates in one block, and refuses more until the next. A batch that doesn't fit is refused whole.
- A whole event is refused if it names an unknown line, names a line twice, or would take a line's candidates or the block's whole events past 2^63 - 1. If several lines are at fault, the reason names the lowest-numbered, and a line's fault comes before the block's.
- A batch of whole events is refused whole, with the reason of the first event that would be refused one by one.
- A whole event that fires no line is vetoed, and counts as offered.
- Offers to a single line aren't whole events. They're in a report's candidates, accepts and bypassed events for that line, and never in the menu's counts, a unique count or an overlap.
- A range of blocks includes both its ends, and may include the open block. One that runs backward is refused for that, even if it also has a block that hasn't begun. An overlap's range is checked before its lines.
- A report is refused if any of its sums is past 2^63 - 1. An overlap, or a table of them, for the same range can still be had.
- A whole event's time depends on the lines that it fired, and not on the size of the menu or the run. A vetoed one takes no memory.
