// The menu and the events that the tests of whole events share.

import prescale { Decision, Event, Keeper, Menu, MenuLine, Prescale, Run }

pub const mu = 0
pub const jet = 1
pub const met = 2

pub fn three_lines(prescales: [Prescale] = [2, 3, 1], bypassed: [Text] = []) -> Menu {
  lines = [
    MenuLine { name: "mu", prescale: prescales[mu] },
    MenuLine { name: "jet", prescale: prescales[jet] },
    MenuLine { name: "met", prescale: prescales[met] },
  ]

  Menu.new(copy lines[..], allows_bypass: true).with_bypass(bypassed)
}

// Numbers the events from 1.
pub fn events_firing(fired: [List<Int>]) -> List<Event> {
  List.filled_by(fired.size, i => Event { number: u64(i + 1), fired: fired[i] })
}

pub fn six_events() -> List<Event> {
  events_firing([[mu, jet], [jet, mu], [jet, met], [], [mu], [met, mu, jet]])
}

// Offers them one by one.
pub fn offer_six(edit run: Run) -> List<Decision> {
  six_events().map(event => run.offer_event(event.number, event.fired))
}

// The six events, under a production menu.
pub fn run_a() -> Run {
  var run = Run.new(Menu.new(three_lines().lines))
  _ = offer_six(edit run)
  run
}

// The same, with an empty block after them.
pub fn run_b() -> Run {
  var run = run_a()
  run.next_block()
  run
}

pub fn accepted_by(line: Int) -> Keeper { Keeper { line, is_bypassed: false } }

pub fn flagged_by(line: Int) -> Keeper { Keeper { line, is_bypassed: true } }

// A run in which mu can count just that many more candidates in this block.
pub fn run_with_room_on_mu(room: Size) -> Run {
  menu = three_lines([Int.max_value(), 3, 1])
  var record = Run.new(menu).record()
  record.lines[mu].blocks[0].candidates = Int.max_value() - room
  Run.replay(menu, record)
}

// A run in which the menu can count just that many more whole events in this block.
pub fn run_with_room_for_events(room: Size) -> Run {
  var record = Run.new(three_lines()).record()
  record.event_tallies[0].offered = Int.max_value() - room
  Run.replay(three_lines(), record)
}

// Goes on from the six events into block 1, where jet has a new prescale. Returns the decisions on
// three more events, which are all numbered 7.
pub fn offer_sevens(edit run: Run) -> List<Decision> {
  run.schedule([2, 2, 1])
  first = run.offer_event(7, [mu, jet])
  run.next_block()
  [first, run.offer_event(7, [mu, jet]), run.offer_event(7, [jet])]
}

pub fn run_of_two_blocks(menu: Menu) -> Run {
  var run = Run.new(menu)
  _ = offer_six(edit run)
  _ = offer_sevens(edit run)
  run
}

// A block's whole events: offered, accepted and bypassed.
pub fn counts_in(run: Run, block: Int) -> (Int, Int, Int) {
  tally = run.event_tally(block) else panic("no such block")
  (tally.offered, tally.accepted(), tally.bypassed())
}
