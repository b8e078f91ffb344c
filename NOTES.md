# Notes

## Rules that must always hold
1. After k candidates on a line with prescale N, counted from its last reset, exactly k / N (rounded down) have been accepted: the Nth, the 2Nth, and so on.
2. A line's counter always stays between zero and N.
3. A batch gives the same counters and accepts as its candidates would one by one.
4. A change of prescale never takes effect in the middle of a block.
5. A whole event leaves every line just as offering it to those lines singly would. It counts once for the menu, and is accepted exactly when at least one of its lines accepts it.
6. An overlap is the same however it's asked for.
7. An event that the prescale vetoes is kept only on a bypassed line, and then it's flagged. So bypass never changes an accepted count, a unique count or an overlap.
8. `with_bypass` is the only way into bypass, and a menu that bans bypass never gets a flagged event. So a menu, a run or a line can never be read from JSON or any other format, except by reopening a record, which never gives a bypassed line.
9. A run keeps exactly the same events, whether it's rerun, replayed or reopened. Its record loads from JSON or binary as that same record. A run that's made from the record has that very record, and goes on as the saved run would have.
10. A call that's refused changes nothing, and its reason is true, and never calls a sound line wrong.

## Other rules
**Menus and runs**
- A menu needs at least one line, and its lines' names have to differ. Names are compared exactly, so "jet", "Jet" and the empty text are three names.
- `with_bypass` replaces a menu's bypassed lines. With no names it clears them, and the menu still allows bypass. A menu that bans bypass refuses even that call.
- Two runs are equal only if their menus are, down to `allows_bypass` and the order of the names given to `with_bypass`. Their records can be equal even so.
- If prescales are scheduled twice in one block, the later set wins. Scheduling the prescale that a line already has doesn't reset it.

**Events and reports**
- Event numbers are only labels. They may repeat or come in any order, and each one that's offered counts as a candidate. A whole event that's offered twice is two events.
- A whole event that fires no line is vetoed, and counts as offered.
- If several of a whole event's lines are at fault, the reason names the lowest-numbered. A line's fault comes before that of a block which can count no more whole events.
- A range of blocks includes both its ends, and may include the open block. One that runs backward is refused for that, even if it also has a block that hasn't begun. An overlap's range is checked before its lines, and its first line before its second.
- If a report is refused because a sum is too large, an overlap or a table of them for the same range can still be had.

**Records**
- A saved record needs every field. One that's missing is refused, and never taken for 0, false or empty. The exception is a record with neither `version` nor `event_tallies`, which loads as a run with no whole events. One with just one of the two, or a `null` in either, is refused. Binary can't tell a field that's none from one that's missing.
- A record's lines are checked in order, and the first fault is the one that's named. A line is checked for having no blocks, then for having as many as line 0, then against the menu if there is one, and then for its tallies. The whole events are checked after all the lines.
- If a line has blocks, but not as many as line 0, the reason gives both lines and both numbers, and calls neither wrong.
- Reopening refuses a record for its menu first (no lines, or a repeated name), then for what a replay would refuse, and last for being a calibration record.
