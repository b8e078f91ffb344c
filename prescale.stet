// Deterministic prescale counters for simulated trigger streams.

pub module

must be proved
must not panic

import ./counter

pub type Count = counter.Count
pub type Counter = counter.Counter
pub type Prescale = counter.Prescale
