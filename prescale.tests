const muon = 0
const jet = 1

fn two_lines(muon_prescale: Prescale, jet_prescale: Prescale) -> Menu {
  Menu {
    lines: [
      MenuLine { name: "muon", prescale: muon_prescale },
      MenuLine { name: "jet", prescale: jet_prescale },
    ],
  }
}

fn events_of(kept: [Kept]) -> List<u64> { kept.map(each => each.event) }

test "each line accepts every Nth of its own candidates" {
  var run = Run.new(two_lines(2, 3))
  for event in u64(1)..=12 {
    _ = run.offer(jet, event)
    if event % 2 == 1 { _ = run.offer(muon, event) }
  }

  expect events_of(run.lines[muon].current.kept) == [3, 7, 11]
  expect events_of(run.lines[jet].current.kept) == [3, 6, 9, 12]
  expect run.lines.map(line => line.current.candidates) == [6, 12]
}

test "an offer returns its verdict" {
  var run = Run.new(two_lines(2, 1))
  expect run.offer(muon, 7) == :vetoed
  expect run.offer(jet, 7) == :accepted
  expect run.offer(muon, 8) == :accepted
}

test "a line is found by its name" {
  run = Run.new(two_lines(2, 3))
  expect run.line_number("jet") == jet
  expect run.line_number("tau") fails :unknown_name("tau")
}

test "a menu can't have two lines of one name" {
  var menu = two_lines(2, 3)
  menu.lines.push(MenuLine { name: "muon", prescale: 5 })
  expect Run.new(menu) fails :duplicate_name("muon")
}

test "an offer to an unknown line is refused" {
  var run = Run.new(two_lines(2, 3))
  line = each(-1, 2)
  expect run.offer(line, 7) fails :unknown_line(line)
  expect run == Run.new(two_lines(2, 3))
}
