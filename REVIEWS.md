# Reviews

## 2027-01-07, at 64c97aa
One small bug, in a refusal's reason. No run kept a wrong event or gave a wrong count.

### Bug: if line 0 has lost a block, the refusal blames line 1
- **Input:** Start a run of mu, jet and met, with prescales 2, 3 and 1, and call `next_block()`. Take its record, and remove mu's last block, by `_ = record.lines[0].blocks.pop()` or in the JSON. Pass that to `Run.reopen` or `Run.replay`.
- **Right answer:** A refusal that names line 0, or that only says that the lines disagree. Jet, met and `event_tallies` are untouched and all have 2 blocks, and only mu has 1. Rule 8 in NOTES.md says that a refusal's reason is true, and README.md said that it names the right line.
- **What it did:** Both calls fail with `:wrong_block_count(1)`, "the record of line 1 has the wrong number of blocks". That's just what they say when jet has lost the block, so someone who's mending the file is sent to a sound line. An extra block on mu is blamed on jet too.

### For the owner to decide
Each of these was seen. They look deliberate or are known, but could hurt a user. Run A is the one in the ticket on reopening.
1. **A calibration record doesn't reopen,** even with just one bypassed line, so whoever is handed one must still build its menu. The refusal says "this menu bans bypassing the prescale veto", though the caller gave no menu. It's the open question in NOTES.md.
2. **Reopening misses damage that a replay catches,** beyond the changed name that README.md warned of. With jet's block 0 prescale changed from 3 to 4, run A reopens, and of candidates 7 to 10 jet then keeps 10, where the saved run keeps 8. A record of single offers reopens with its first line taken out, or its lines reversed, and line 0 is then another trigger.
3. **Some damage gives a wrong report or run with no warning,** since a record has no checksum.
   - Without whole event 2, run A reports 2 accepted, and not 3.
   - Without jet among event 3's keepers, met's unique count is 1, and not 0.
   - With 5 candidates for jet, and not 4, its next one is accepted, and not vetoed.
   - Without both `version` and `event_tallies`, it reports no whole events. It does the same if one is missing and the other is `null`, though NOTES.md says that a record with just one of them is refused.
   - A record that has lost its last block throughout reopens a block earlier.
4. **Names are slow on very large menus.** With all of 100,000 lines bypassed, `with_bypass` takes 16 s, `Run.new` 14 s and `Run.replay` 10 s. Looking each line up by `line_number` takes 16 s, bypassed or not. With 200,000 lines, each of the four takes 45 to 90 s. With 1,000, each takes 3 ms or less, so this only matters if the 100,000-line menus of the tickets are real.
5. **A line whose prescale keeps changing can accept nothing.** With prescales 3, 4, 3, 4 and blocks of 2, 3, 2, 3 candidates, it keeps none of the 10. README.md says so.
6. **A prescale of 0 panics,** unless the caller checks it with `Prescale.of`. In JSON it's refused.

### What was tried
All of it went through programs that added the package, and that aren't committed.
- 266,000 random calls on 4,000 runs all agreed with a separate model in Python. They mixed every kind of offer, bad lines, schedules, blocks, reports, overlaps, bypass, saving, replaying and reopening. They had repeated event numbers, numbers and prescales at their types' limits, and names that were empty, nearly alike, or held NUL, quotes or JSON.
- A record was cut short at every byte, doubled, and had each field removed or made `null`. It was also given repeated keys and numbers out of range. All were refused, with no panic.
- Counts at 2^63 - 1 were tried on lines, whole events, batches, reports and `Counter.advance`.
- Under the ban, no way into bypass built: a direct call (also by `--dev` and `stet run`), a constant, a default, a stored function, a `text` method, JSON for a menu or for a type that holds one, or importing a private module.
- A 540 MB record of 5 million whole events loaded and reopened in 1.6 s. A run of a million blocks reopened in 1.3 s, and 200,000 lines with no bypass in 0.7 s. README.md's figures for memory held.

## 2027-01-07, second review, at 31012c2
No new bug. The code hasn't changed since the review above, so its bug and its six items are still open.

### For the owner to decide
Each of these was seen. None breaks a rule in SPEC.md, README.md or NOTES.md, but each could hurt a user.
1. **A program that saved its records in Stet's binary format no longer builds.** `data Save is Bytes { record: Record }` built, saved and replayed before whole events (87e50ae). Since b4eb02e it fails with `unmet-trait`, and the error asks for a line in the package, which the caller can't add. README.md only promises JSON, but the ticket on whole events said "Records saved before this change still load". Nothing is lost: the old files reopen if the caller declares their own copies of the old types, and converts them with `Tally.new` and `Record.of_lines`. Files from the first two tickets (127589b, cd69a48) were already unreadable as that `Save` at 87e50ae.
2. **A table of every pair's overlap takes minutes.** A menu of 500 lines, all with prescale 20, was offered 4 million events in 1,000 blocks, each firing five lines, and kept 904,564. The run took 0.5 s and its report 13 ms. Calling `overlap` for all 124,750 pairs took 12 minutes, where a caller's own single pass over `event_tallies` made the table in 20 ms. The ticket only asks for one pair, which takes about 5 ms, but README.md doesn't say that each call reads every kept event in the range.
3. **Upgrading stops a program that reads records with `json.decode_saved`,** if it ran `stet accept` before whole events. Its build fails with `old-bytes`, and asks the caller to vouch for the package's inner types, such as `SavedRecord` and `SavedLine`, or to give up the old data. The JSON itself still loads. Upgrading from d6b6190, after whole events, is clean.

### What was tried
All of it went through programs that added the package, and that aren't committed.
- **Earlier versions.** Each of the four earlier tickets' last code wrote a production and a calibration record, with empty blocks, waiting prescales and event numbers up to 2^64 - 1. They made just two forms of JSON, and both load with the right counts.
- **Records past 1, 2 and 4 GiB** were saved to a file, loaded and reopened to an equal run. The largest, 4.5 GB with 42 million whole events, took 14 s to load and reopen, and the program peaked at 14 GB.
- **JSON as other tools write it.** Sorted keys, CR LF, a byte-order mark, escaped keys and a record inside a line's name all load. Other versions, a wrapped record, and a keeper's line at either end of Int are refused. Only plain `json.decode`, which README.md doesn't use, lost anything: with `version` and `event_tallies` both respelled, it gave a run with no whole events.
- **The same answers everywhere.** 300 random runs, with prescales up to 2^63 - 1 and a replay every 50 calls, gave the same bytes from `stet build`, `--dev`, `tasks.map` and a caller's Python library. JavaScript and Wasm libraries build, but weren't run.
- **The ban** holds when a second package calls `with_bypass`, even one that's granted it. Thirteen more tries at changing a run or a menu from outside, such as swapping its lines or editing a looked-up tally, didn't compile. Editing a record leaves its run alone.
- **Times.** Tiny batches and refused calls stay fast on a long run. One event that fires a million lines takes under 0.2 s, in each of five orders. Five million whole events and more single offers, all with one number, replay in 0.5 s.
- **Shipping.** A caller's `stet release` under the ban passes, and so does its `stet prove deps`.
