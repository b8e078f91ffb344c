# Notes

## Open questions about the spec
- **When is a line reset?** The spec counts "from that line's last reset" and doesn't say when one happens. Here a line is reset when the run starts, and at a block boundary where its own prescale changes. Otherwise its counter carries over, since a reset at every boundary would make a rare line with a high prescale accept nothing at all. That still happens if its prescale keeps changing: at 900 candidates a block, with prescales of 1000 and 1001 in turn, none of 90,000 is accepted. Carrying the count over a change would cure that, but k / N would no longer be exact after one.
- **Which events on a bypassed line are flagged?** Here, those that the prescale would have vetoed. The counter keeps running, and every Nth candidate is an ordinary accept, so dropping the flagged events leaves exactly what a production run keeps. The other reading would flag every event on the line.
- **Is there a prescale of 0?** Some experiments use it to switch a line off, but the spec divides by N. Here a prescale is at least 1, so a line can't be switched off, and a program that passes a 0 without `Prescale.of` panics.
- **What does a replay start from?** Here, the accept record alone. It holds the kept events and the number of candidates, and not the vetoed events, so its size doesn't depend on how many are vetoed.
- **Should a replay notice any damage to a record?** Here it only refuses a record that no run could have made. One with a changed event number, or with every line's last blocks lost, replays without a word. A checksum in the record would catch that, and would change its format.

## Rules that must always hold
1. After k candidates on a line with prescale N, counted from its last reset, exactly k / N (rounded down) have been accepted: the Nth, the 2Nth, and so on.
2. A line's counter always stays between zero and N.
3. A batch gives the same counters and accepts as its candidates would one by one.
4. A change of prescale never takes effect in the middle of a block.
5. An event that the prescale vetoes is kept only on a bypassed line, and then it's flagged. A production menu that bans bypass never gets such an event.
6. A rerun of the same run, or a replay of its record, keeps exactly the same events.
7. `with_bypass` is the only way into bypass. So a menu, a run or a line can never be read from JSON or any other format.
8. A call that's refused changes nothing, and its reason is true.

## Other rules
- A menu needs at least one line, and its lines' names have to differ.
- Event numbers are only labels. They may repeat or come in any order, and each one that's offered counts as a candidate.
- If prescales are scheduled twice in one block, the later set wins. Scheduling the prescale that a line already has doesn't reset it.
- Which lines are bypassed is fixed for a whole run.
- `with_bypass` replaces a menu's bypassed lines. With no names it clears them, and the menu still allows bypass. A menu that bans bypass refuses even that call.
- Two runs are equal only if their menus are, down to `allows_bypass` and the order of the names given to `with_bypass`. Their records can be equal even so.
- A record's JSON needs every field. One that's missing is refused, and never taken for 0, false or empty.
- A line counts up to 2^63 - 1 candidates in one block, and refuses more until the next. A batch that doesn't fit is refused whole.
