// Reports, overlaps and tables of overlaps.

import prescale { Menu, MenuLine, Prescale, Report, Run }
import ./sample {
  jet, met, mu, run_of_two_blocks, run_with_empty_block, run_with_room_for_events,
  run_with_room_on_mu, six_event_run, three_lines_allowing_bypass,
}

fn menu_counts(report: Report) -> (Int, Int, Int) {
  (report.offered, report.accepted, report.bypassed)
}

test "a report gives the menu's total and each line's share, and bypass moves no accept" {
  is_bypassed = each(false, true)
  run = six_event_run(three_lines_allowing_bypass(bypassed: if is_bypassed { ["jet"] } else { [] }))

  report = run.report(0, 0)
  expect menu_counts(report) == (6, 3, if is_bypassed { 1 } else { 0 })
  expect report.lines.map(line => line.candidates) == [4, 4, 2]
  expect report.lines.map(line => line.accepted) == [2, 1, 2]
  expect report.lines.map(line => line.bypassed) == [0, if is_bypassed { 3 } else { 0 }, 0]
  expect report.lines.map(line => line.unique) == [1, 0, 0]
  expect run.overlap(mu, jet, 0, 0) == 0
  expect run.overlap(mu, met, 0, 0) == 1
  expect run.overlap(jet, met, 0, 0) == 1
  expect run.overlap(met, met, 0, 0) == 2
  expect run.overlap_table(0, 0) == [[2, 0, 1], [0, 1, 1], [1, 1, 2]]
}

test "a range includes both its ends, and may include the open block" {
  run = run_of_two_blocks(three_lines_allowing_bypass())
  expect menu_counts(run.report(0, 0)) == (7, 3, 0)
  expect menu_counts(run.report(1, 1)) == (2, 2, 0)
  expect run.report(1, 1).lines.map(line => line.unique) == [1, 1, 0]

  both = run.report(0, 1)
  expect menu_counts(both) == (9, 5, 0)
  expect both.lines.map(line => line.candidates) == [6, 7, 2]
  expect both.lines.map(line => line.accepted) == [3, 2, 2]
  expect both.lines.map(line => line.unique) == [2, 1, 0]
  expect [(0, 0), (1, 1), (0, 1)].map(((first, last)) => run.overlap(mu, mu, first, last))
    == [2, 1, 3]
}

test "a range that runs backward, or has a block that hasn't begun, is refused" {
  run = run_of_two_blocks(three_lines_allowing_bypass())
  expect run.report(1, 0) fails :backward_range(1, 0)
  expect run.report(5, 4) fails :backward_range(5, 4)
  expect run.report(0, 2) fails :unknown_block(2)
  expect run.report(-1, 0) fails :unknown_block(-1)
  expect run.report(0, Int.max_value()) fails :unknown_block(Int.max_value())
  expect run.overlap(mu, jet, 1, 0) fails :backward_range(1, 0)
  expect run.overlap(mu, 3, 0, 2) fails :unknown_block(2)
  expect run.overlap(mu, jet, -1, 0) fails :unknown_block(-1)
}

test "a table of overlaps covers just its range, and refuses a bad one as a pair does" {
  run = run_with_empty_block()
  expect run.overlap_table(1, 1) == [[0, 0, 0], [0, 0, 0], [0, 0, 0]]
  expect run.overlap_table(1, 0) fails :backward_range(1, 0)
  expect run.overlap_table(5, 4) fails :backward_range(5, 4)
  expect run.overlap_table(0, 2) fails :unknown_block(2)
  expect run.overlap_table(-1, 0) fails :unknown_block(-1)
  expect run.overlap_table(0, Int.max_value()) fails :unknown_block(Int.max_value())
}

test "an overlap needs two real lines" {
  run = Run.new(three_lines_allowing_bypass())
  line = each(-1, 3)
  expect run.overlap(line, mu, 0, 0) fails :unknown_line(line)
  expect run.overlap(mu, line, 0, 0) fails :unknown_line(line)
}

test "an overlap of two unknown lines is refused for the first" {
  run = six_event_run()
  expect run.overlap(5, -1, 0, 0) fails :unknown_line(5)
  expect run.overlap(-1, 5, 0, 0) fails :unknown_line(-1)
}

test "single offers are in a line's sums, and in no count of whole events" {
  var run = Run.new(three_lines_allowing_bypass())
  _ = run.offer(mu, 1)
  _ = run.offer_event(2, [mu])
  _ = run.offer(met, 3)

  report = run.report(0, 0)
  expect menu_counts(report) == (1, 1, 0)
  expect report.lines.map(line => line.candidates) == [2, 0, 1]
  expect report.lines.map(line => line.accepted) == [1, 0, 1]
  expect report.lines.map(line => line.unique) == [1, 0, 0]
  expect run.overlap(met, met, 0, 0) == 0
}

test "a table of overlaps leaves out single offers, in one block or over several" {
  var run = six_event_run()
  run.schedule([1, 3, 1])
  run.next_block()
  _ = run.offer(jet, 7)
  _ = run.offer_event(8, [mu, jet, met])
  _ = run.offer(met, 9)

  expect run.overlap_table(1, 1) == [[1, 1, 1], [1, 1, 1], [1, 1, 1]]
  expect run.report(1, 1).lines[met].accepted == 2
  expect run.overlap_table(0, 1) == [[3, 1, 2], [1, 2, 2], [2, 2, 3]]
}

// Returns what the menu accepts, the two unique counts and the overlap.
fn shares_beside_prescale_10(prescale: Prescale) -> (Int, List<Int>, Int) {
  var run =
    Run.new(Menu.new([MenuLine { name: "a", prescale: 10 }, MenuLine { name: "b", prescale }]))
  for event in u64(0)..100_000 { _ = run.offer_event(event, [0, 1]) }

  report = run.report(0, 0)
  (report.accepted, report.lines.map(line => line.unique), run.overlap(0, 1, 0, 0))
}

test "two lines on one stream keep fewer events than their accepts add up to" {
  expect shares_beside_prescale_10(100) == (10_000, [9000, 0], 1000)
  expect shares_beside_prescale_10(101) == (10_891, [9901, 891], 99)
}

test "a report is refused once a sum is past the largest count, and an overlap isn't" {
  var run = if each(false, true) { run_with_room_on_mu(1) } else { run_with_room_for_events(1) }
  run.next_block()
  _ = run.offer_event(1, [mu, met])
  report = run.report(0, 1)
  expect max(report.offered, report.lines[mu].candidates) == Int.max_value()

  _ = run.offer_event(2, [mu, met])
  expect run.report(0, 1) fails :sum_too_large
  expect run.report(1, 1).offered == 2
  expect run.overlap(mu, met, 0, 1) == 1
  expect run.overlap_table(0, 1)[mu][met] == 1
}
