# prescale
Deterministic prescale counters for simulated trigger streams, as a Stet package. A trigger line with prescale N accepts every Nth candidate, so a rerun keeps exactly the same events. New prescales take effect only when a luminosity block begins.

Add it to your project with `stet add PATH_TO_THIS_FOLDER physics/prescale`.

```stet
import json
import physics/prescale { Menu, MenuLine, Record, Run }

fn main() {
  menu = Menu.new([MenuLine { name: "muon", prescale: 1 }, MenuLine { name: "jet", prescale: 3 }])
  jet = menu.line_number("jet")
  var run = Run.new(menu)

  Console.print("{run.offer(jet, 101)}")  // vetoed
  run.schedule([1, 2])  // This waits for the next block.
  kept = run.offer_batch(jet, [102, 105, 108, 109, 112])
  Console.print("{kept.map(each => each.event)}")  // [105, 112]

  run.next_block()
  _ = run.offer_batch(jet, [120, 121, 125])
  tally = run.lines[jet].current
  Console.print("{tally.accepted()} of {tally.candidates}")  // 1 of 3

  saved = json.encode(run.record())
  replayed = Run.replay(menu, json.decode_strict<Record>(saved))
  Console.print("{replayed == run}")  // true
}
```

demo/main.stet is a longer example. Build and run it with `stet build demo/main.stet -o tmp/demo && tmp/demo`.

| Call | What it does |
|-|-|
| `Menu.new(lines)` | Lists the trigger lines, which are numbered from 0. A prescale is at least 1, so check one from outside with `Prescale.of(n)`. |
| `run.offer(line, event)` | Offers one candidate, and returns `:accepted`, `:vetoed` or `:bypassed`. |
| `run.offer_batch(line, events)` | Offers many, and returns those that were kept. Its time grows with the kept events alone. |
| `run.offer_event(event, fired)` | Offers a whole event to the lines that it fired, and returns the menu's `Decision`. See [Whole events](#whole-events). |
| `run.offer_events(events)` | Offers many, and returns the decisions on those that were kept. If one would be refused, they all are. |
| `run.schedule(prescales)` | Sets every line's prescale for the next block. |
| `run.next_block()` | Begins the next block. A line whose prescale changes is reset, and the others go on counting. So a line whose prescale always changes before its Nth candidate accepts nothing. |
| `run.lines[line].tally(block)` | Gives that block's `prescale`, `candidates` and `kept` events, and the counts `accepted()` and `bypassed()`, which take constant time. |
| `run.event_tally(block)` | Gives that block's `kept` whole events, and the counts `offered`, `accepted()` and `bypassed()`, which take constant time. |
| `run.report(first, last)` | Sums up a range of blocks, for the menu and for each line. |
| `run.overlap(line, other, first, last)` | Counts the whole events that both lines accepted in that range. Each call reads all of the range's kept events. |
| `run.overlap_table(first, last)` | Gives every pair's overlap, and reads those events once. |
| `run.record()` | Returns the accept record: every tally so far, which can be saved as JSON or in binary, by itself or inside a type of yours. To load one from a format of your own, make its tallies with `Tally.new` and `EventTally.new`, or use `Record.of_lines` if it has no whole events. |
| `Run.replay(menu, record)` | Runs fresh counters over the record, and returns the run, which can go on. |
| `Run.reopen(record)` | Does the same with no menu, by making one from the record. See [Reopening a run](#reopening-a-run). |
| `Counter.new(prescale)` | Makes a counter by itself, for rates alone. `advance(k)` says in constant time how many of k candidates it accepts. |

A call that's refused fails with a `Problem`, and changes nothing. A run holds about 9 bytes for each kept event, and nothing for a vetoed one. Each line also takes about 100 bytes a block, even an empty one, so 1,000 lines over 3,000 blocks need some 300 MB. A kept whole event takes about 40 bytes, and 17 for each line that kept it.

A replay refuses a record that no run of the menu could have made, such as one whose whole events aren't in its lines' tallies. It can't see a change that leaves the record possible, such as another event number, one more vetoed candidate, another waiting prescale, the loss of the run's last blocks, or a lost whole event, which then passes for single offers. To find those, rerun the stream and compare the two records with `==`. A record that was saved before there were whole events still loads, from JSON or binary, as a run that had none.

Two kinds of program need a step when they upgrade:
- One that has run `stet accept` on a type that holds a record may be stopped with `old-bytes`, since Stet can't prove that the old files read as they did. Run the `stet accept` command that it prints, with the words for "the same" if it offers them, and else with `Record:lost`. Neither converts or deletes any data, and sound records still load.
- A `List<Record>` that was saved in binary before whole events doesn't load as that type. Read it as a `List<SavedRecord>`, and pass each item to `Record.from_stand_in`.

## Calibration
A bypassed line keeps every candidate. Its counter runs as usual, and each event that the prescale would have vetoed has `is_bypassed` set.

```stet
import physics/prescale { Menu, MenuLine, Run }

fn main() {
  menu = Menu.new([MenuLine { name: "jet", prescale: 3 }], allows_bypass: true)
  var run = Run.new(menu.with_bypass(["jet"]))
  kept = run.offer_batch(menu.line_number("jet"), [1, 2, 3])
  Console.print("{kept.map(each => each.is_bypassed)}")  // [true, true, false]
}
```

A menu bans bypass unless it's made with `allows_bypass: true`, and a calibration record replays only under a menu that bypasses the same lines. `with_bypass` is the only way into the mode, and is marked as an opt-out. To ban it from a whole program, so that a call doesn't build, put this in the program's package.stet:

```text
limits
  nobody may use physics/prescale.Menu.with_bypass
```

## Whole events
A collision often fires several lines, and is stored once if any of them keeps it. So adding up the lines' accepts overstates what the menu keeps. Offer whole events, and a report gives the true total and each line's share.

```stet
import physics/prescale { Menu, MenuLine, Run }

fn main() {
  menu = Menu.new([MenuLine { name: "muon", prescale: 10 }, MenuLine { name: "jet", prescale: 100 }])
  muon = menu.line_number("muon")
  jet = menu.line_number("jet")
  var run = Run.new(menu)

  for event in u64(1)..100_000 { _ = run.offer_event(event, [jet, muon]) }
  decision = run.offer_event(100_000, [jet, muon])
  Console.print("{decision.verdict()} by {decision.kept_by.map(each => each.line)}")  // accepted by [0, 1]

  report = run.report(0, run.block)
  Console.print("{report.accepted} of {report.offered}")  // 10000 of 100000
  Console.print("{report.lines.map(line => line.accepted)}")  // [10000, 1000]
  Console.print("{report.lines.map(line => line.unique)}")  // [9000, 0]
  Console.print("{run.overlap(muon, jet, 0, run.block)}")  // 1000

  overlaps = run.overlap_table(0, run.block)
  Console.print("{overlaps}")  // [[10000, 1000], [1000, 1000]]
  Console.print("{overlaps[muon][jet]}")  // 1000
}
```

A whole event is one candidate on each line that it fired. Its `verdict()` is `:accepted` if any of them accepts it, else `:bypassed` if a bypassed line keeps it, and else `:vetoed`. `kept_by` lists the lines that kept it, in the menu's order, each with its own `is_bypassed`.

A line's `unique` count is the whole events that it accepted and no other line did. Keeping an event by bypass isn't accepting it. Offers to a single line can be mixed in, and are in that line's `candidates`, `accepted` and `bypassed`, but aren't whole events.

To see which lines duplicate each other, call `overlap_table`, and not `overlap` for each pair. The table takes 8 bytes a pair, so 500 lines need 2 MB, 10,000 need 800 MB, and 100,000 would need 80 GB. Its time is that of filling it with zeros, and then for each kept event, a step for each pair of lines that kept it. A million events that each fired two of 500 lines take about 20 ms, and 50,000 that were each accepted by all 500 take about 10 s.

## Reopening a run
A record holds each line's name and starting prescale, so you don't need its menu to report on it or go on with it.

```stet
import json
import physics/prescale { Menu, MenuLine, Record, Run }

fn main() {
  var first = Run.new(Menu.new([MenuLine { name: "jet", prescale: 3 }]))
  _ = first.offer_batch(0, [1, 2, 3, 4, 5])
  saved = json.encode(first.record())

  var run = Run.reopen(json.decode_strict<Record>(saved))
  jet = run.menu.line_number("jet")
  Console.print("{run.report(0, run.block).lines[jet].accepted}")  // 1
  Console.print("{run.offer(jet, 6)}")  // accepted

  fresh = Run.new(run.menu)
  Console.print("{fresh.lines[jet].current.prescale}")  // 3
}
```

`run.menu` has the record's lines in order, each with its prescale in block 0. A record is refused if its lines can't make a menu, or for what a replay would refuse. With no menu to compare it with, a changed name goes unnoticed, and so may a changed starting prescale or a line that's lost or moved. So use `Run.replay` if you know which menu to expect.

The menu always bans bypass. So a calibration record is refused with `:calibration_record`, which names its first bypassed line. It needs `Run.replay` and a menu from `with_bypass`. You can build that menu from `record.lines`.

## What's proved
**Counters and blocks**
- Whatever calls are made, a line with prescale N has accepted exactly k / N (rounded down) of the k candidates since its last reset, even across blocks. They're the Nth, the 2Nth and so on.
- A counter is always at least 0 and less than N.
- A batch returns the same events, and leaves the same run, as its candidates offered one by one. The exception is a batch that would take a block's count past 2^63 - 1, which is refused whole.
- No call but `next_block` changes the prescale that a line is using, and that one applies what was last scheduled.
- A tally's `accepted()` and `bypassed()` are the numbers of its unflagged and flagged events.

**Whole events and reports**
- A whole event leaves every line just as offering it to those lines singly would. It counts once for the menu, and is accepted exactly when one of its lines accepts it.
- Its decision lists just the lines that kept it, in the menu's order and with the right flags. The open block holds that decision, unless the event was vetoed. Looking the block up with `event_tally` is only tested.
- A whole event is refused exactly when it names an unknown line, names a line twice or would take a count past 2^63 - 1.
- A batch of whole events returns the same kept decisions, and leaves the same run, as one by one. If any would be refused, the whole batch is, with the first one's reason.
- Offers to a single line change no count or list of whole events.
- A report's numbers are the sums of the range's tallies, and its unique counts and overlaps are those of the kept whole events. A report or an overlap is refused only for a bad range, an unknown line or a sum past 2^63 - 1.
- A table of overlaps has a row and a column for each line, and gives each pair, in either order, just what `overlap` does. It's refused only for a bad range, with the same reason, or for a sum past 2^63 - 1.

**Bypass**
- A bypassed line keeps every candidate, and flags just those that its prescale vetoes. No other line keeps a vetoed event, and a menu that bans bypass has no bypassed line.
- If two menus differ only in bypass, the same offers, schedules and blocks give them the same accepted counts, unique counts and overlaps.
- `Menu.new` bypasses nothing, and `with_bypass` changes only which lines are bypassed. A run, whether new or replayed, keeps the menu that it was given.

**Records**
- Every run's record, saved by `json.encode` and read by `json.decode_strict`, replays under its menu to that same run.
- Every record that's saved by `bytes.encode` reads back equal. Doing so inside a type of yours is only tested.
- A record replays exactly when it matches the menu and is consistent. Consistent means that every line and the whole events cover the same blocks, and each tally obeys the rules above. Also, a block keeps no more whole events than it was offered, and each one lists its lines in the menu's order and is in those lines' tallies, in order. A damaged record can still be consistent.
- A record reopens exactly when it's consistent, and has at least one line, no name twice and no bypassed line. The run has that very record. Its menu has the record's names and block 0 prescales in order, and bans bypass.
- Every run with no bypassed line reopens from its saved JSON to the same lines, block and whole events, and to an equal run if its menu bans bypass. The same offers, schedules and blocks then give both runs the same record.

**Refusals**
- A call that's refused changes nothing. Its `Problem` gives a true reason, with the right name, line, block or counts.
- Reopening, or replaying under the run's menu, never calls a line wrong that's as the run left it. A reason which says that two lines' numbers of blocks differ names the first line that differs from line 0, and has both numbers right.
- Beyond that, a damaged record's reason is only proved to be a place where the record disagrees with itself or the menu, and the damage may be elsewhere. A wrong count in one block may show up in a later one. With several faults, the proof doesn't say which is named.
- Every call ends, and none panics, if its arguments are in their types' ranges and memory lasts.

The two rules that give two runs "the same offers" are proved for offers made one by one, which a batch is proved to equal. The proofs assume the claims of Stet's standard library, such as those about JSON. They stop at the package's calls, so they don't cover your stream of candidates, or the file that holds a record.

## What's checked in other ways
- **By the compiler:** the package uses no clock, random numbers or other input, so the same calls always give the same answers.
- **At run time:** a prescale is at least 1 and a count at least 0, when they're read from JSON or when your program passes one that it hasn't proved. JSON that breaks this is refused, and such a call panics.
- **Only by tests:**
  - `with_bypass` is the only way into bypass, and a program's limits can ban it. Scripts see that programs which call it under the ban, decode a menu or write its fields don't compile. Another fails on any new public declaration that names a `Menu`, a `Run` or a `Line`, until someone has looked at it.
  - A menu bans bypass by default.
  - A batch's time doesn't grow with the candidates that it vetoes. A script feeds one run 100 billion of them, under a time limit. Another sees that offering a candidate or a whole event, scheduling, beginning a block and reading a count don't slow down as a run grows.
  - A whole event's time doesn't grow with the menu. A script offers them to a menu of 500,000 lines, and sees that 10 million events on 1,000 lines and their report take under 10 seconds.
  - A run of a million events on 500 lines and its table of overlaps take under 10 seconds, as do runs with more lines, more blocks or wider events.
  - Reopening a record that has several faults names the one that a replay would.
  - A record of 100,000 lines reopens in under 10 seconds.
  - Some run could have made any whole events that a replay takes. A test tries every small record of a two-line menu.
  - JSON that's missing a field of the record, or has a `null` for its version or its whole events, is refused, and JSON from before whole events loads.
  - Binary from before whole events loads too, and a program can keep a record in a type of its own, as JSON, in binary or as a store's row.
  - The wording of each refusal, the names in a record's JSON, and the examples above.

Tests also compare whole runs with a plain model. The figures for memory were measured by hand, and nothing checks them. The same goes for those two times for a table, and for reopening's time, which is about that of `Menu.new` and a replay.
