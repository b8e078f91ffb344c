// The calls that change a run, for the laws that hold whatever calls are made.

import ../prescale { Decision, Event, Prescale, Run }

// Any call that changes a run.
pub type Call = step(Step) | batch(Int, List<u64>) | whole_events(List<Event>)

// A call that isn't a batch. The laws that compare two runs use these alone, since a batch is
// proved to be the same as its offers one by one.
pub type Step = offer(Int, u64) | whole_event(Event) | schedule(List<Prescale>) | next_block

// Makes the call, and ignores a refusal. Returns the decision, if the run took a whole event.
internal fn take_step(edit run: Run, step: Step) -> Decision? {
  match step {
    :offer(line, event) => _ = run.offer(line, event) catch _ {}
    :whole_event(event) => return run.offer_event(event.number, event.fired) catch _ { none }
    :schedule(prescales) => run.schedule(prescales) catch _ {}
    :next_block => run.next_block()
  }

  none
}
