// Offering whole events, one by one and in batches.

import prescale { Decision, Run }
import ./sample {
  accepted_by, counts_in, events_firing, flagged_by, jet, met, mu, offer_sevens, offer_six,
  run_with_room_for_events, run_with_room_on_mu, six_event_run, six_events,
  three_lines_allowing_bypass,
}

test "a whole event is accepted if any of its lines accepts it" {
  var run = Run.new(three_lines_allowing_bypass())
  decisions = offer_six(edit run)
  expect decisions.map(each => each.verdict())
    == [:vetoed, :accepted, :accepted, :vetoed, :vetoed, :accepted]
  expect decisions == [
    Decision { event: 1, kept_by: [] },
    Decision { event: 2, kept_by: [accepted_by(mu)] },
    Decision { event: 3, kept_by: [accepted_by(jet), accepted_by(met)] },
    Decision { event: 4, kept_by: [] },
    Decision { event: 5, kept_by: [] },
    Decision { event: 6, kept_by: [accepted_by(mu), accepted_by(met)] },
  ]
}

test "a whole event is bypassed if only bypassed lines keep it" {
  var run = Run.new(three_lines_allowing_bypass(bypassed: ["jet"]))
  decisions = offer_six(edit run)
  expect decisions.map(each => each.verdict())
    == [:bypassed, :accepted, :accepted, :vetoed, :vetoed, :accepted]
  expect decisions == [
    Decision { event: 1, kept_by: [flagged_by(jet)] },
    Decision { event: 2, kept_by: [accepted_by(mu), flagged_by(jet)] },
    Decision { event: 3, kept_by: [accepted_by(jet), accepted_by(met)] },
    Decision { event: 4, kept_by: [] },
    Decision { event: 5, kept_by: [] },
    Decision { event: 6, kept_by: [accepted_by(mu), flagged_by(jet), accepted_by(met)] },
  ]
}

test "whole events leave the lines as single offers would" {
  menu = three_lines_allowing_bypass(bypassed: each([], ["jet"]))
  whole = six_event_run(menu)
  var singly = Run.new(menu)
  _ = singly.offer_batch(mu, [1, 2, 5, 6])
  _ = singly.offer_batch(jet, [1, 2, 3, 6])
  _ = singly.offer_batch(met, [3, 6])
  expect whole.lines == singly.lines
}

test "an event that names an unknown line, or a line twice, changes nothing" {
  var run = Run.new(three_lines_allowing_bypass())
  expect run.offer_event(1, [met, 3]) fails :unknown_line(3)
  expect run.offer_event(1, [met, -1]) fails :unknown_line(-1)
  expect run.offer_event(1, [met, mu, met]) fails :repeated_line(met)
  expect run == Run.new(three_lines_allowing_bypass())
}

test "of several lines at fault, the lowest-numbered is named" {
  var run = Run.new(three_lines_allowing_bypass())
  expect run.offer_event(1, [7, met, met, 5]) fails :repeated_line(met)
  expect run.offer_event(1, [7, 5, 5]) fails :unknown_line(5)
}

test "an event is refused if one of its lines is full" {
  var run = run_with_room_on_mu(1)
  expect run.offer_event(1, [met, mu]).kept_by == [accepted_by(mu), accepted_by(met)]

  full = copy run
  expect run.offer_event(2, [met, mu]) fails :block_is_full(mu)
  expect run == full
  expect run.offer_event(2, [met]).verdict() == :accepted
}

test "a block counts each whole event once, and holds those that were kept" {
  is_bypassed = each(false, true)
  var run = Run.new(three_lines_allowing_bypass(bypassed: if is_bypassed { ["jet"] } else { [] }))
  decisions = offer_six(edit run)
  expect counts_in(run, 0) == (6, 3, if is_bypassed { 1 } else { 0 })
  expect run.event_tally(0)?.kept == decisions.filter(each => each.verdict() != :vetoed)
}

test "each block has its own whole events, and a number that's offered again is another" {
  var run = six_event_run(three_lines_allowing_bypass())
  decisions = offer_sevens(edit run)
  expect decisions.map(each => each.kept_by) == [[], [accepted_by(mu)], [accepted_by(jet)]]
  expect counts_in(run, 0) == (7, 3, 0) and counts_in(run, 1) == (2, 2, 0)
  expect run.event_tally(1)?.kept == decisions[1..]
  expect run.event_tally(2) is none and run.event_tally(-1) is none
}

test "single offers move the same counters, but aren't whole events" {
  var run = Run.new(three_lines_allowing_bypass())
  expect run.offer(mu, 1) == :vetoed
  expect run.offer_event(2, [mu]).verdict() == :accepted
  expect run.offer(met, 3) == :accepted
  expect counts_in(run, 0) == (1, 1, 0)
}

test "a block whose count of whole events is full refuses more, until the next block" {
  var run = run_with_room_for_events(1)
  _ = run.offer_event(1, [])

  full = copy run
  expect run.offer_event(2, each([], [met])) fails :too_many_events
  expect run.offer_event(2, [met, 3]) fails :unknown_line(3)
  expect run == full
  expect run.offer(met, 2) == :accepted
  run.next_block()
  expect run.offer_event(2, [met]).verdict() == :accepted
}

test "a batch returns the events that were kept, just as one by one, wherever it's split" {
  is_bypassed = each(false, true)
  menu = three_lines_allowing_bypass(bypassed: if is_bypassed { ["jet"] } else { [] })
  var batched = Run.new(menu), stepped = Run.new(menu)
  events = six_events()
  split = each(0..=6)
  kept = batched.offer_events(events[..split]) + batched.offer_events(events[split..])
  expect kept.map(each => each.event) == if is_bypassed { [1, 2, 3, 6] } else { [2, 3, 6] }
  expect kept == offer_six(edit stepped).filter(each => each.verdict() != :vetoed)
  expect batched == stepped
}

test "a batch is refused whole, with its first bad event's reason" {
  var run = Run.new(three_lines_allowing_bypass())
  expect run.offer_events(events_firing([[met], [mu, mu], [7]])) fails :repeated_line(mu)
  expect run.offer_events(events_firing([[met], [7], [mu, mu]])) fails :unknown_line(7)
  expect run == Run.new(three_lines_allowing_bypass())
}

test "a batch's earlier events take up a line's room" {
  var run = run_with_room_on_mu(2)
  expect run.offer_events(events_firing([[mu], [met, mu], [mu], [7]])) fails :block_is_full(mu)
  expect run.offer_events(events_firing([[mu], [met, mu], [7], [mu]])) fails :unknown_line(7)
  expect run == run_with_room_on_mu(2)
  expect run.offer_events(events_firing([[mu], [met], [met], [mu]])).size == 3
}

test "a batch's earlier events take up the block's room" {
  var run = run_with_room_for_events(2)
  expect run.offer_events(events_firing([[met], [], [], [7]])) fails :too_many_events
  expect run == run_with_room_for_events(2)
  expect run.offer_events(events_firing([[met], []])).size == 1
  expect run.offer_events([]).is_empty()
}
