// Deterministic prescale counters for simulated trigger streams.

pub module
