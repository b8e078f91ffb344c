# prescale
Deterministic prescale counters for simulated trigger streams, as a Stet package. A trigger line with prescale N accepts every Nth candidate, so a rerun keeps exactly the same events. New prescales take effect only when a luminosity block begins.

Add it to your project with `stet add PATH_TO_THIS_FOLDER physics/prescale`.

```stet
import json
import physics/prescale { Menu, MenuLine, Record, Run }

fn main() {
  menu = Menu.new([MenuLine { name: "muon", prescale: 1 }, MenuLine { name: "jet", prescale: 3 }])
  jet = menu.line_number("jet")
  var run = Run.new(menu)

  Console.print("{run.offer(jet, 101)}")  // vetoed
  run.schedule([1, 2])  // This waits for the next block.
  kept = run.offer_batch(jet, [102, 105, 108, 109, 112])
  Console.print("{kept.map(each => each.event)}")  // [105, 112]

  run.next_block()
  _ = run.offer_batch(jet, [120, 121, 125])
  tally = run.lines[jet].current
  Console.print("{tally.accepted()} of {tally.candidates}")  // 1 of 3

  saved = json.encode(run.record())
  replayed = Run.replay(menu, json.decode_strict<Record>(saved))
  Console.print("{replayed == run}")  // true
}
```

demo/main.stet is a longer example. Build and run it with `stet build demo/main.stet -o tmp/demo && tmp/demo`.

| Call | What it does |
|-|-|
| `Menu.new(lines)` | Lists the trigger lines, which are numbered from 0. A prescale is at least 1, so check one from outside with `Prescale.of(n)`. |
| `run.offer(line, event)` | Offers one candidate, and returns `:accepted`, `:vetoed` or `:bypassed`. |
| `run.offer_batch(line, events)` | Offers many, and returns those that were kept. Its time grows with the kept events alone. |
| `run.schedule(prescales)` | Sets every line's prescale for the next block. |
| `run.next_block()` | Begins the next block. A line whose prescale changes is reset, and the others go on counting. So a line whose prescale always changes before its Nth candidate accepts nothing. |
| `run.lines[line].tally(block)` | Gives that block's `prescale`, `candidates` and `kept` events, and the counts `accepted()` and `bypassed()`, which take constant time. |
| `run.record()` | Returns the accept record: every tally so far, which can be saved as JSON. To load one from a format of your own, make its tallies with `Tally.new`. |
| `Run.replay(menu, record)` | Runs fresh counters over the record, and returns the run, which can go on. |
| `Counter.new(prescale)` | Makes a counter by itself, for rates alone. `advance(k)` says in constant time how many of k candidates it accepts. |

A call that's refused fails with a `Problem`, and changes nothing. A run holds about 9 bytes for each kept event, and nothing for a vetoed one. Each line also takes about 100 bytes a block, even an empty one, so 1,000 lines over 3,000 blocks need some 300 MB.

A replay refuses a record that no run of the menu could have made. It can't see a change that leaves the record possible, such as another event number, one more vetoed candidate, another waiting prescale or the loss of every line's last blocks. To find those, rerun the stream and compare the two records with `==`.

## Calibration
A bypassed line keeps every candidate. Its counter runs as usual, and each event that the prescale would have vetoed has `is_bypassed` set.

```stet
menu = Menu.new([MenuLine { name: "jet", prescale: 3 }], allows_bypass: true)
var run = Run.new(menu.with_bypass(["jet"]))
Console.print("{run.offer_batch(0, [1, 2, 3]).map(each => each.is_bypassed)}")  // [true, true, false]
```

A menu bans bypass unless it's made with `allows_bypass: true`, and a calibration record replays only under a menu that bypasses the same lines. `with_bypass` is the only way into the mode, and is marked as an opt-out. To ban it from a whole program, so that a call doesn't build, put this in the program's package.stet:

```
limits
  nobody may use physics/prescale.Menu.with_bypass
```

## What's proved
- Whatever calls are made, after k candidates on a line with prescale N, counted from its last reset and across blocks, exactly k / N (rounded down) have been accepted. They're the Nth, the 2Nth and so on.
- A counter is always at least 0 and less than N.
- A batch returns the same events, and leaves the same run, as its candidates offered one by one. The exception is a batch that would take a block's count past 2^63 - 1, which is refused whole.
- A tally's `accepted()` and `bypassed()` are the numbers of its unflagged and flagged events.
- No call but `next_block` changes the prescale that a line is using, and that one applies what was last scheduled.
- A bypassed line keeps every candidate, and flags just those that its prescale vetoes. No other line keeps a vetoed event, and a menu that bans bypass has no bypassed line.
- `Menu.new` bypasses nothing, and `with_bypass` changes only which lines are bypassed. A run, whether new or replayed, keeps the menu that it was given.
- Every run's record, saved by `json.encode` and read by `json.decode_strict`, replays under its menu to that same run. A replay succeeds exactly when the record fits the menu and its tallies obey these rules.
- A call that's refused changes nothing. Its `Problem` gives a true reason, with the right name, line, block or counts. If a record has several faults, the proof doesn't say which one is named.
- Every call ends, and none panics, if its arguments are in their types' ranges and memory lasts.

The proofs assume the claims of Stet's standard library, such as those about JSON. They stop at the package's calls, so they don't cover your stream of candidates, or the file that holds a record.

## What's checked in other ways
- **By the compiler:** the package uses no clock, random numbers or other input, so the same calls always give the same answers.
- **At run time:** a prescale is at least 1 and a count at least 0, when they're read from JSON or when your program passes one that it hasn't proved. JSON that breaks this is refused, and such a call panics.
- **Only by tests:**
  - `with_bypass` is the only way into bypass, and a program's limits can ban it. Scripts see that programs which call it under the ban, decode a menu or write its fields don't compile. Another fails on any new public declaration that names a `Menu`, a `Run` or a `Line`, until someone has looked at it.
  - A menu bans bypass by default.
  - A batch's time doesn't grow with the candidates that it vetoes. A script feeds one run 100 billion of them, under a time limit. Another sees that offering, scheduling, beginning a block and reading a count don't slow down as a run grows.
  - JSON that's missing a field of the record is refused.
  - The wording of each refusal, the names in a record's JSON, and the examples above.

Tests also compare whole runs with a plain model. The figures for memory were measured by hand, and nothing checks them.
