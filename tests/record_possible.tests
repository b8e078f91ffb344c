// Finds every small record that a run can make, by making the calls, and sees that a replay takes
// those and no others. So it doesn't rest on the package's own idea of what's possible.

import json
import prescale { Decision, EventTally, Keeper, Kept, Menu, MenuLine, Run, Tally }

// A small record has at most this many whole events, and as many candidates on each line.
const most = 2

fn two_unprescaled_lines() -> Menu {
  Menu.new([MenuLine { name: "a", prescale: 1 }, MenuLine { name: "b", prescale: 1 }])
}

fn after_one_call(run: Run) -> List<Run> {
  var runs = List<Run>()
  all_fired: List<List<Int>> = [[], [0], [1], [0, 1]]
  for event in u64(1)..=2 {
    for line in 0..2 {
      var next = copy run
      _ = next.offer(line, event)
      runs.push(next)
    }

    for fired in all_fired {
      var next = copy run
      _ = next.offer_event(event, fired)
      runs.push(next)
    }
  }

  runs
}

fn small_records_of_runs() -> Set<Text> {
  var waiting: List<Run> = [Run.new(two_unprescaled_lines())], records = Set<Text>()
  while waiting.pop() is some(run) {
    is_small = run.event_tallies[0].offered <= most
      and run.lines.all(line => line.current.candidates <= most)
    saved = json.encode(run.record())
    if not is_small or records.has(saved) { continue }
    records.add(saved)
    waiting.append(after_one_call(run))
  }

  records
}

// Every list of at most two of these items.
fn short_lists<T: Copy + Owned>(items: [T]) -> List<List<T>> {
  var lists: List<List<T>> = [[]]
  for first in items {
    lists.push([first])
    for second in items { lists.push([first, second]) }
  }

  lists
}

fn decision(event: u64, lines: [Int]) -> Decision {
  Decision { event, kept_by: lines.map(line => Keeper { line, is_bypassed: false }) }
}

test "a replay takes just those small records that some run makes" {
  made = small_records_of_runs()
  on_a_line =
    short_lists([Kept { event: 1, is_bypassed: false }, Kept { event: 2, is_bypassed: false }])
  for_the_menu = short_lists([
    decision(1, [0]),
    decision(1, [1]),
    decision(1, [0, 1]),
    decision(2, [0]),
    decision(2, [1]),
    decision(2, [0, 1]),
  ])

  var record = Run.new(two_unprescaled_lines()).record(), replayed = 0
  for a in on_a_line {
    for b in on_a_line {
      record.lines[0].blocks[0] = Tally.new(1, a.size, a)
      record.lines[1].blocks[0] = Tally.new(1, b.size, b)
      for kept in for_the_menu {
        for offered in 0..=most {
          record.event_tallies[0] = EventTally.new(offered, kept)
          if made.has(json.encode(record)) {
            expect Run.replay(two_unprescaled_lines(), record).record() == record
            replayed += 1
          } else {
            expect Run.replay(two_unprescaled_lines(), record) fails :impossible_events(0)
          }
        }
      }
    }
  }

  expect replayed == made.size
}
