# prescale
This Stet package tells you which events a simulated trigger menu keeps, and how many. A menu is a list of trigger lines, and a line with prescale N accepts every Nth candidate that it's offered. Nothing is random, so a rerun keeps exactly the same events, and analyses can be compared.

Add it to your project with `stet add PATH_TO_THIS_FOLDER physics/prescale`. Each example below is a whole program. Put one in src/main.stet and run `stet run src/main.stet`, and it prints what its comments show.

## Finding out what a menu keeps
Make a menu, start a run, and offer it each event with the lines that the event fired. Then ask for a report.

```stet
import physics/prescale { Menu, MenuLine, Run }

fn main() {
  menu = Menu.new([MenuLine { name: "muon", prescale: 10 }, MenuLine { name: "jet", prescale: 100 }])
  muon = menu.line_number("muon")
  jet = menu.line_number("jet")
  var run = Run.new(menu)

  for event in u64(1)..100_000 { _ = run.offer_event(event, [jet, muon]) }
  decision = run.offer_event(100_000, [jet, muon])
  Console.print("{decision.verdict()} by {decision.kept_by.map(each => each.line)}")  // accepted by [0, 1]

  report = run.report(0, run.block)
  Console.print("{report.accepted} of {report.offered}")  // 10000 of 100000
  Console.print("{report.lines.map(line => line.accepted)}")  // [10000, 1000]
  Console.print("{report.lines.map(line => line.unique)}")  // [9000, 0]

  Console.print("{run.overlap(muon, jet, 0, run.block)}")  // 1000
  Console.print("{run.overlap_table(0, run.block)}")  // [[10000, 1000], [1000, 1000]]
}
```

Here all 100,000 events fire both lines. The muon line accepts 10,000 and the jet line 1,000, but the menu only keeps 10,000, since an event is stored once however many lines keep it.

- An event that's offered in this way is called a *whole event*. It's one candidate on each line that it fired, and counts once for the menu.
- Its `verdict()` is `:accepted` if any of those lines accepts it. Otherwise it's `:vetoed`, or `:bypassed` if a line kept it for [calibration](#calibration). `kept_by` lists the lines that kept it, which are numbered from 0 in the menu's order.
- A line's `unique` count is the whole events that it accepted and no other line did.
- Two lines' *overlap* is the whole events that both accepted. To see which lines duplicate each other, get every pair's at once from `overlap_table`, and read it as `table[line][other]`.

A report or an overlap covers a range of luminosity blocks. A run begins in block 0, and `run.block` is the one that's open.

## Changing prescales, and offering to one line
New prescales wait until the next block begins. A line whose prescale changes is then reset, and the others go on counting. So a line whose prescale always changes before its Nth candidate accepts nothing.

You can also offer candidates to one line, singly or in a batch. Those are in that line's `candidates`, `accepted` and `bypassed`. They aren't whole events, so they're never in the menu's counts, a unique count or an overlap.

```stet
import physics/prescale { Menu, MenuLine, Run }

fn main() {
  menu = Menu.new([MenuLine { name: "muon", prescale: 1 }, MenuLine { name: "jet", prescale: 3 }])
  jet = menu.line_number("jet")
  var run = Run.new(menu)

  Console.print("{run.offer(jet, 101)}")  // vetoed
  run.schedule([1, 2])  // This waits for the next block.
  kept = run.offer_batch(jet, [102, 105, 108, 109, 112])
  Console.print("{kept.map(each => each.event)}")  // [105, 112]

  run.next_block()
  _ = run.offer_batch(jet, [120, 121, 125])
  tally = run.lines[jet].current
  Console.print("{tally.accepted()} of {tally.candidates}")  // 1 of 3
}
```

demo/main.stet is a longer example. In this folder, build and run it with `stet build demo/main.stet -o tmp/demo && tmp/demo`.

## Saving a run, and getting it back
A run's *record* has a tally for each line and each block, of what was offered and what was kept, and the same for whole events. You can save it as JSON or in Stet's binary format, either by itself or inside a type of yours. There are two ways to get the run back, and neither needs the stream of events. `Run.replay` checks the record against a menu that you give it, and `Run.reopen` makes the menu from the record.

```stet
import json
import physics/prescale { Menu, MenuLine, Record, Run }

fn main() {
  menu = Menu.new([MenuLine { name: "jet", prescale: 3 }])
  var first = Run.new(menu)
  _ = first.offer_batch(0, [1, 2, 3, 4, 5])
  saved = json.encode(first.record())

  record = json.decode_strict<Record>(saved)
  Console.print("{Run.replay(menu, record) == first}")  // true

  var run = Run.reopen(record)
  jet = run.menu.line_number("jet")
  Console.print("{run.report(0, run.block).lines[jet].accepted}")  // 1
  Console.print("{run.offer(jet, 6)}")  // accepted

  fresh = Run.new(run.menu)
  Console.print("{fresh.lines[jet].current.prescale}")  // 3
}
```

A reopened run's menu has the record's lines in order, each with its prescale in block 0. Both calls refuse a record that no run could have made, but [some damage gets past them](#limits). A replay catches more, so use it if you know which menu to expect.

## Calibration
A bypassed line keeps every candidate, for the whole run. Its counter runs as usual, and each event that the prescale would have vetoed has `is_bypassed` set. Keeping an event by bypass isn't accepting it.

```stet
import physics/prescale { Menu, MenuLine, Run }

fn main() {
  menu = Menu.new([MenuLine { name: "jet", prescale: 3 }], allows_bypass: true)
  var run = Run.new(menu.with_bypass(["jet"]))
  kept = run.offer_batch(menu.line_number("jet"), [1, 2, 3])
  Console.print("{kept.map(each => each.is_bypassed)}")  // [true, true, false]
}
```

A menu bans bypass unless it's made with `allows_bypass: true`. `with_bypass` is the only way into the mode, and is marked as an opt-out. To ban it from a whole program, so that a call doesn't build, put this in the program's package.stet:

```text
limits
  nobody may use physics/prescale.Menu.with_bypass
```

The record of a run with a bypassed line is a *calibration record*, and it replays only under a menu that bypasses the same lines. You can build that menu from `record.lines`. A reopened run's menu always bans bypass, so `Run.reopen` refuses such a record with `:calibration_record`, which names its first bypassed line.

## The calls
| Call | What it does |
|-|-|
| `Menu.new(lines)` | Makes a menu from its lines' names and starting prescales. |
| `menu.line_number(name)` | Gives the number by which a run knows a line. |
| `menu.with_bypass(names)` | Returns a menu in which those lines are bypassed. |
| `Run.new(menu)` | Starts a run in block 0. |
| `run.offer_event(event, fired)` | Offers a whole event to the lines that it fired, and returns the menu's `Decision`. |
| `run.offer_events(events)` | Offers many whole events, and returns the decisions on those that were kept. If one would be refused, they all are. |
| `run.offer(line, event)` | Offers one candidate to one line, and returns `:accepted`, `:vetoed` or `:bypassed`. |
| `run.offer_batch(line, events)` | Offers many candidates to one line, and returns those that were kept. |
| `run.schedule(prescales)` | Sets every line's prescale for the next block. |
| `run.next_block()` | Begins the next block. |
| `run.report(first, last)` | Sums up a range of blocks, for the menu and for each line. |
| `run.overlap(line, other, first, last)` | Counts the whole events that both lines accepted in that range. |
| `run.overlap_table(first, last)` | Gives every pair's overlap. |
| `run.lines[line].tally(block)` | Gives that block's `prescale`, `candidates` and `kept` events, and the counts `accepted()` and `bypassed()`. |
| `run.event_tally(block)` | Gives that block's `kept` whole events, and the counts `offered`, `accepted()` and `bypassed()`. |
| `run.record()` | Returns the record so far. To load one from a format of your own, make its tallies with `Tally.new` and `EventTally.new`, or use `Record.of_lines` if it has no whole events. |
| `Run.replay(menu, record)` | Runs fresh counters over the record, and returns the run, which can go on. |
| `Run.reopen(record)` | Does the same with a menu that it makes from the record. |
| `Counter.new(prescale)` | Makes a counter by itself, for rates alone. Its `advance(k)` says how many of k candidates it accepts. |

A call that's refused fails with a `Problem`, and changes nothing. problem.stet explains each reason, and says which calls give it.

## What's proved
Stet's prover has shown that these hold for every input. Each is a claim on the function that it's about, or a law in laws/ if it takes several calls.

**Counters and blocks**
- Whatever calls are made, a line with prescale N has accepted exactly k / N (rounded down) of the k candidates since its last reset, even across blocks. They're the Nth, the 2Nth and so on.
- A counter is always at least 0 and less than N.
- A batch returns the same events, and leaves the same run, as its candidates offered one by one. The exception is a batch that would take a block's count past 2^63 - 1, which is refused whole.
- No call but `next_block` changes the prescale that a line is using, and that one applies what was last scheduled.
- A tally's `accepted()` and `bypassed()` are the numbers of its unflagged and flagged events.

**Whole events and reports**
- A whole event leaves every line just as offering it to those lines singly would. It counts once for the menu, and is accepted exactly when one of its lines accepts it.
- Its decision lists just the lines that kept it, in the menu's order and with the right flags. The open block holds that decision, unless the event was vetoed. Looking the block up with `event_tally` is only tested.
- A whole event is refused exactly when it names an unknown line, names a line twice or would take a count past 2^63 - 1.
- A batch of whole events returns the same kept decisions, and leaves the same run, as one by one. If any would be refused, the whole batch is, with the first one's reason.
- Offers to a single line change no count or list of whole events.
- A report's numbers are the sums of the range's tallies, and its unique counts and overlaps are those of the kept whole events. A report or an overlap is refused only for a bad range, an unknown line or a sum past 2^63 - 1.
- A table of overlaps has a row and a column for each line, and gives each pair, in either order, just what `overlap` does. It's refused only for a bad range, with the same reason, or for a sum past 2^63 - 1.

**Bypass**
- A bypassed line keeps every candidate, and flags just those that its prescale vetoes. No other line keeps a vetoed event, and a menu that bans bypass has no bypassed line.
- If two menus differ only in bypass, the same offers, schedules and blocks give them the same accepted counts, unique counts and overlaps.
- `Menu.new` bypasses nothing, and `with_bypass` changes only which lines are bypassed. A run, whether new or replayed, keeps the menu that it was given.

**Records**
- Every run's record, saved by `json.encode` and read by `json.decode_strict`, replays under its menu to that same run.
- Every record that's saved by `bytes.encode` reads back equal. Doing so inside a type of yours is only tested.
- A record replays exactly when it matches the menu and is consistent. Consistent means that every line and the whole events cover the same blocks, and each tally obeys the rules above. Also, a block keeps no more whole events than it was offered. Each one lists its lines in the menu's order, and is in those lines' tallies for that block, in order and with the same flags. A damaged record can still be consistent.
- A record reopens exactly when it's consistent, and has at least one line, no name twice and no bypassed line. The run has that very record. Its menu has the record's names and block 0 prescales in order, and bans bypass.
- Every run with no bypassed line reopens from its saved JSON to the same lines, block and whole events, and to an equal run if its menu bans bypass. The same offers, schedules and blocks then give both runs the same record.

**Refusals**
- A call that's refused changes nothing. Its `Problem` gives a true reason, with the right name, line, block or counts.
- Reopening, or replaying under the run's menu, never calls a line wrong that's as the run left it. A reason which says that two lines' numbers of blocks differ names the first line that differs from line 0, and has both numbers right.
- Beyond that, a damaged record's reason is only proved to be a place where the record disagrees with itself or the menu, and the damage may be elsewhere. A wrong count in one block may show up in a later one. With several faults, the proof doesn't say which is named.
- Every call ends, and none panics, if its arguments are in their types' ranges and memory lasts.

The two rules that compare runs which get the same offers are proved for offers made one by one, which a batch is proved to equal. The proofs assume the claims of Stet's standard library, such as those about JSON. They stop at the package's calls, so they don't cover your stream of candidates, or the file that holds a record.

## What's checked in other ways
The compiler checks that the package uses no clock, random numbers or other input, so the same calls always give the same answers.

It's checked at run time that a prescale is at least 1 and a count at least 0, when they're read from JSON or when your program passes one that it hasn't proved. JSON that breaks this is refused, and such a call panics.

These are only tested:
- `with_bypass` is the only way into bypass, and a program's limits can ban it. Scripts see that programs which call it under the ban, decode a menu or write its fields don't compile. Another fails on any new public declaration that names a `Menu`, a `Run` or a `Line`, until someone has looked at it.
- A menu bans bypass by default.
- Whole runs agree with a plain model that's written from the spec.
- A batch's time doesn't grow with the candidates that it vetoes. A script feeds one run 100 billion of them, under a time limit. Another sees that offering a candidate or a whole event, scheduling, beginning a block and reading a count don't slow down as a run grows.
- A whole event's time doesn't grow with the menu. A script offers them to a menu of 500,000 lines, and sees that 10 million events on 1,000 lines and their report take under 10 seconds.
- A run of a million events on 500 lines and its table of overlaps take under 10 seconds, as do runs with more lines, more blocks or more lines fired by each event.
- A record of 100,000 lines reopens in under 10 seconds.
- If a record has several faults, the first is named, and reopening names the one that a replay would.
- If a replay takes a record's whole events, some run could have made them. A test tries every small record of a two-line menu.
- JSON that's missing a field of the record, or has a `null` for its version or its whole events, is refused.
- Records in [the old format](#upgrading) load from JSON and from binary.
- A program can keep a record in a type of its own, as JSON, in binary or as a store's row.
- Each refusal has the right words, a record's JSON has the right names, and the examples above print what they show.

To run the proofs, use `stet prove --thorough`. `stet test --thorough --scripts` runs the tests, which are in tests/ and beside the code, and the scripts in test/.

## Limits
- A prescale is at least 1, so a line can't be switched off. Check a number from outside with `Prescale.of(n)`.
- In one block, a line counts up to 2^63 - 1 candidates, and the menu as many whole events. More are refused until the next block.
- A record has no checksum, so a replay can't see a change that leaves the record possible. That could be another event number, one more vetoed candidate, another waiting prescale, or the loss of the run's last blocks. It could also be a lost whole event, since whatever else a line's tally holds is taken to have been offered singly. To find those, rerun the stream and compare the two records with `==`.
- Reopening has no menu to compare the record with. So it also misses a changed name, and may miss a changed starting prescale or a line that's lost or moved.
- Looking up and bypassing lines by name is slow on very large menus, since each name is found by searching a list. With 100,000 lines, calling `line_number` for each takes about 16 seconds. If they're all bypassed, `with_bypass`, `Run.new` and `Run.replay` each take 10 to 16 seconds. With 1,000 lines, each of the four takes 3 ms or less.

## Costs
The sizes and times here and under Limits were measured by hand, and no test checks those figures.

**Memory.** A run holds about 9 bytes for each event that a line keeps, and nothing for a vetoed one. A kept whole event takes about 40 bytes, and 17 for each line that kept it. Each line also takes about 100 bytes a block, even an empty one, so 1,000 lines over 3,000 blocks need some 300 MB. A table of overlaps takes 8 bytes a pair, so 500 lines need 2 MB, 10,000 need 800 MB, and 100,000 would need 80 GB.

**Time.** A batch for one line takes time for the events that it keeps, and none for those that it vetoes. A whole event's time depends on the lines that it fired, and not on the size of the menu or the run. A tally's counts and a counter's `advance` take constant time. Reopening takes about as long as `Menu.new` and a replay.

Each call of `overlap` reads all of the range's kept events, so don't call it for every pair. `overlap_table` reads them once, and takes a step for each pair of lines that kept an event, after filling the table with zeros. For 500 lines, it takes about 20 ms if a million events each fired two of them, and about 10 seconds if 50,000 events were each accepted by all of them.

## Upgrading
Early versions of the package could only offer candidates to one line, and saved records in an old format that has no whole events. Such a record still loads, from JSON or binary, as a run that had none. Two kinds of program need a step when they upgrade:
- One that ran `stet accept` on a type that holds a record may be stopped with `old-bytes`, if it comes from a version that read records differently. Stet can't prove that the old files read as they did. It prints the `stet accept` commands that you can run. Choose the one which says that the data is the same, as `:same` does, or if there's none, the one with `Record:lost`. Neither converts or deletes any data, and sound records still load.
- A `List<Record>` that was saved in binary in the old format doesn't load as that type. Read it as a `List<SavedRecord>`, and pass each item to `Record.from_stand_in`.
