# Reviews

## 2027-01-07, at 64c97aa
One small bug, in a refusal's reason. No run kept a wrong event or gave a wrong count.

### Bug: if line 0 has lost a block, the refusal blames line 1
- **Input:** Start a run of mu, jet and met, with prescales 2, 3 and 1, and call `next_block()`. Take its record, and remove mu's last block, by `_ = record.lines[0].blocks.pop()` or in the JSON. Pass that to `Run.reopen` or `Run.replay`.
- **Right answer:** A refusal that names line 0, or that only says that the lines disagree. Jet, met and `event_tallies` are untouched and all have 2 blocks, and only mu has 1. Rule 8 in NOTES.md says that a refusal's reason is true, and README.md said that it names the right line.
- **What it did:** Both calls fail with `:wrong_block_count(1)`, "the record of line 1 has the wrong number of blocks". That's just what they say when jet has lost the block, so someone who's mending the file is sent to a sound line. An extra block on mu is blamed on jet too.

### For the owner to decide
Each of these was seen. They look deliberate or are known, but could hurt a user. Run A is the one in the ticket on reopening.
1. **A calibration record doesn't reopen,** even with just one bypassed line, so whoever is handed one must still build its menu. The refusal says "this menu bans bypassing the prescale veto", though the caller gave no menu. It's the open question in NOTES.md.
2. **Reopening misses damage that a replay catches,** beyond the changed name that README.md warned of. With jet's block 0 prescale changed from 3 to 4, run A reopens, and of candidates 7 to 10 jet then keeps 10, where the saved run keeps 8. A record of single offers reopens with its first line taken out, or its lines reversed, and line 0 is then another trigger.
3. **Some damage gives a wrong report or run with no warning,** since a record has no checksum.
   - Without whole event 2, run A reports 2 accepted, and not 3.
   - Without jet among event 3's keepers, met's unique count is 1, and not 0.
   - With 5 candidates for jet, and not 4, its next one is accepted, and not vetoed.
   - Without both `version` and `event_tallies`, it reports no whole events. It does the same if one is missing and the other is `null`, though NOTES.md says that a record with just one of them is refused.
   - A record that has lost its last block throughout reopens a block earlier.
4. **Names are slow on very large menus.** With all of 100,000 lines bypassed, `with_bypass` takes 16 s, `Run.new` 14 s and `Run.replay` 10 s. Looking each line up by `line_number` takes 16 s, bypassed or not. With 200,000 lines, each of the four takes 45 to 90 s. With 1,000, each takes 3 ms or less, so this only matters if the 100,000-line menus of the tickets are real.
5. **A line whose prescale keeps changing can accept nothing.** With prescales 3, 4, 3, 4 and blocks of 2, 3, 2, 3 candidates, it keeps none of the 10. README.md says so.
6. **A prescale of 0 panics,** unless the caller checks it with `Prescale.of`. In JSON it's refused.

### What was tried
All of it went through programs that added the package, and that aren't committed.
- 266,000 random calls on 4,000 runs all agreed with a separate model in Python. They mixed every kind of offer, bad lines, schedules, blocks, reports, overlaps, bypass, saving, replaying and reopening. They had repeated event numbers, numbers and prescales at their types' limits, and names that were empty, nearly alike, or held NUL, quotes or JSON.
- A record was cut short at every byte, doubled, and had each field removed or made `null`. It was also given repeated keys and numbers out of range. All were refused, with no panic.
- Counts at 2^63 - 1 were tried on lines, whole events, batches, reports and `Counter.advance`.
- Under the ban, no way into bypass built: a direct call (also by `--dev` and `stet run`), a constant, a default, a stored function, a `text` method, JSON for a menu or for a type that holds one, or importing a private module.
- A 540 MB record of 5 million whole events loaded and reopened in 1.6 s. A run of a million blocks reopened in 1.3 s, and 200,000 lines with no bypass in 0.7 s. README.md's figures for memory held.
