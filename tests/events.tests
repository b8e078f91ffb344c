import prescale { Decision, Run }
import ./sample {
  accepted_by, flagged_by, jet, met, mu, offer_six, run_with_room_on_mu, three_lines,
}

test "a whole event is accepted if any of its lines accepts it" {
  var run = Run.new(three_lines())
  decisions = offer_six(edit run)
  expect decisions.map(each => each.verdict())
    == [:vetoed, :accepted, :accepted, :vetoed, :vetoed, :accepted]
  expect decisions == [
    Decision { event: 1, kept_by: [] },
    Decision { event: 2, kept_by: [accepted_by(mu)] },
    Decision { event: 3, kept_by: [accepted_by(jet), accepted_by(met)] },
    Decision { event: 4, kept_by: [] },
    Decision { event: 5, kept_by: [] },
    Decision { event: 6, kept_by: [accepted_by(mu), accepted_by(met)] },
  ]
}

test "a whole event is bypassed if only bypassed lines keep it" {
  var run = Run.new(three_lines(bypassed: ["jet"]))
  decisions = offer_six(edit run)
  expect decisions.map(each => each.verdict())
    == [:bypassed, :accepted, :accepted, :vetoed, :vetoed, :accepted]
  expect decisions == [
    Decision { event: 1, kept_by: [flagged_by(jet)] },
    Decision { event: 2, kept_by: [accepted_by(mu), flagged_by(jet)] },
    Decision { event: 3, kept_by: [accepted_by(jet), accepted_by(met)] },
    Decision { event: 4, kept_by: [] },
    Decision { event: 5, kept_by: [] },
    Decision { event: 6, kept_by: [accepted_by(mu), flagged_by(jet), accepted_by(met)] },
  ]
}

test "whole events leave the lines as single offers would" {
  menu = three_lines(bypassed: each([], ["jet"]))
  var whole = Run.new(menu), singly = Run.new(menu)
  _ = offer_six(edit whole)
  _ = singly.offer_batch(mu, [1, 2, 5, 6])
  _ = singly.offer_batch(jet, [1, 2, 3, 6])
  _ = singly.offer_batch(met, [3, 6])
  expect whole.lines == singly.lines
}

test "an event that names an unknown line, or a line twice, changes nothing" {
  var run = Run.new(three_lines())
  expect run.offer_event(1, [met, 3]) fails :unknown_line(3)
  expect run.offer_event(1, [met, -1]) fails :unknown_line(-1)
  expect run.offer_event(1, [met, mu, met]) fails :repeated_line(met)
  expect run == Run.new(three_lines())
}

test "of several lines at fault, the lowest-numbered is named" {
  var run = Run.new(three_lines())
  expect run.offer_event(1, [7, met, met, 5]) fails :repeated_line(met)
  expect run.offer_event(1, [7, 5, 5]) fails :unknown_line(5)
}

test "an event is refused if one of its lines is full" {
  var run = run_with_room_on_mu(1)
  expect run.offer_event(1, [met, mu]).kept_by == [accepted_by(mu), accepted_by(met)]

  full = copy run
  expect run.offer_event(2, [met, mu]) fails :block_is_full(mu)
  expect run == full
  expect run.offer_event(2, [met]).verdict() == :accepted
}
