// The calls that change a run, for the laws that hold whatever calls are made.

import ../prescale { Event, Prescale }

// The calls that change a run. A batch is proved to be the same as its offers one by one.
pub type Step = offer(Int, u64) | whole_event(Event) | schedule(List<Prescale>) | next_block
