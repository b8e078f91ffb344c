// The menus, events and runs that the tests share.

import prescale { Decision, Event, Keeper, Kept, Menu, MenuLine, Prescale, Run }

pub const mu = 0
pub const jet = 1
pub const met = 2

pub fn two_lines_banning_bypass(mu_prescale: Prescale, jet_prescale: Prescale) -> Menu {
  Menu.new([
    MenuLine { name: "mu", prescale: mu_prescale },
    MenuLine { name: "jet", prescale: jet_prescale },
  ])
}

pub fn two_lines_allowing_bypass(bypassed: [Text] = []) -> Menu {
  Menu.new(two_lines_banning_bypass(3, 2).lines, allows_bypass: true).with_bypass(bypassed)
}

pub fn three_lines_banning_bypass(prescales: [Prescale] = [2, 3, 1]) -> Menu {
  Menu.new([
    MenuLine { name: "mu", prescale: prescales[mu] },
    MenuLine { name: "jet", prescale: prescales[jet] },
    MenuLine { name: "met", prescale: prescales[met] },
  ])
}

pub fn three_lines_allowing_bypass(
  prescales: [Prescale] = [2, 3, 1],
  bypassed: [Text] = [],
) -> Menu {
  Menu.new(three_lines_banning_bypass(prescales).lines, allows_bypass: true).with_bypass(bypassed)
}

pub fn first_bypassed_in(menu: Menu) -> Int {
  menu.bypassed.map(name => menu.line_number(name)).min() else panic("no line is bypassed")
}

pub fn numbered(first: u64, last: u64) -> List<u64> {
  var events = List<u64>()
  for event in first..=last { events.push(event) }
  events
}

// Numbers the events from 1.
pub fn events_firing(fired: [List<Int>]) -> List<Event> {
  List.filled_by(fired.size, i => Event { number: u64(i + 1), fired: fired[i] })
}

pub fn six_events() -> List<Event> {
  events_firing([[mu, jet], [jet, mu], [jet, met], [], [mu], [met, mu, jet]])
}

// Offers them one by one.
pub fn offer_six(edit run: Run) -> List<Decision> {
  six_events().map(event => run.offer_event(event.number, event.fired))
}

pub fn six_event_run(menu: Menu = three_lines_banning_bypass()) -> Run {
  var run = Run.new(menu)
  _ = offer_six(edit run)
  run
}

// The six events are in block 0, and block 1 has just begun.
pub fn run_with_empty_block() -> Run {
  var run = six_event_run()
  run.next_block()
  run
}

pub fn accept(event: u64) -> Kept { Kept { event, is_bypassed: false } }

pub fn accepted_by(line: Int) -> Keeper { Keeper { line, is_bypassed: false } }

pub fn flagged_by(line: Int) -> Keeper { Keeper { line, is_bypassed: true } }

// A run in which mu can count just that many more candidates in this block.
pub fn run_with_room_on_mu(room: Size) -> Run {
  menu = three_lines_allowing_bypass([Int.max_value(), 3, 1])
  var record = Run.new(menu).record()
  record.lines[mu].blocks[0].candidates = Int.max_value() - room
  Run.replay(menu, record)
}

// A run in which the menu can count just that many more whole events in this block.
pub fn run_with_room_for_events(room: Size) -> Run {
  var record = Run.new(three_lines_allowing_bypass()).record()
  record.event_tallies[0].offered = Int.max_value() - room
  Run.replay(three_lines_allowing_bypass(), record)
}

// Goes on from the six events into block 1, where jet has a new prescale. Returns the decisions on
// three more events, which are all numbered 7.
pub fn offer_sevens(edit run: Run) -> List<Decision> {
  run.schedule([2, 2, 1])
  first = run.offer_event(7, [mu, jet])
  run.next_block()
  [first, run.offer_event(7, [mu, jet]), run.offer_event(7, [jet])]
}

pub fn run_of_two_blocks(menu: Menu) -> Run {
  var run = six_event_run(menu)
  _ = offer_sevens(edit run)
  run
}

// A run of a two-line menu, with no whole events. It ends in the middle of block 1, with a change
// of prescale waiting.
pub fn run_of_single_offers(menu: Menu) -> Run {
  var run = Run.new(menu)
  for line in [mu, jet] { _ = run.offer_batch(line, numbered(1, 5)) }
  run.schedule([3, 4])
  run.next_block()
  for line in [mu, jet] { _ = run.offer_batch(line, numbered(6, 9)) }
  run.schedule([2, 4])
  run
}

// Jet alone, with one single offer, one whole event that it kept, and a new prescale waiting.
pub fn one_line_run() -> Run {
  var run = Run.new(Menu.new([MenuLine { name: "jet", prescale: 2 }]))
  _ = run.offer(0, 1)
  _ = run.offer_event(2, [0])
  run.schedule([5])
  run
}

// A block's whole events: offered, accepted and bypassed.
pub fn counts_in(run: Run, block: Int) -> (Int, Int, Int) {
  tally = run.event_tally(block) else panic("no such block")
  (tally.offered, tally.accepted(), tally.bypassed())
}
