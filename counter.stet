// The prescale counter of one trigger line.

// A line with prescale N accepts every Nth candidate.
pub type Prescale = Int where it >= 1

// A number of candidates or accepts.
pub type Count = Int where it >= 0

// The value is how many candidates have been vetoed since the last accept or reset.
pub type Counter { pub readonly prescale: Prescale, pub readonly value: Int }
  where 0 <= value < prescale

pub Counter is Equal

pub fn Counter.new(prescale: Prescale) -> Counter {
  claim result.prescale == prescale and result.value == 0

  Counter { prescale, value: 0 }
}

// Counts one candidate, and returns whether it's accepted.
pub fn Counter.step(edit self) -> Bool {
  claim result == ((old @value + 1) % @prescale == 0)
  claim @value == (old @value + 1) % @prescale and @prescale == old @prescale

  is_accepted = @value == @prescale - 1
  @value = if is_accepted { 0 } else { @value + 1 }
  is_accepted
}

// Counts many candidates in constant time, and returns how many of them are accepted.
pub fn Counter.advance(edit self, candidates: Count) -> Count {
  claim same as Counter.step_each
  claim result == (old @value + candidates) / @prescale
  claim @value == (old @value + candidates) % @prescale and @prescale == old @prescale

  prove every i in 0..=candidates {
    Counter.step_each.after(i).self.prescale == @prescale
      and Counter.step_each.after(i).accepted * @prescale + Counter.step_each.after(i).self.value
        == @value + i
  }

  // The first accept is taken apart from the rest, since value + candidates could overflow.
  until_accept = @prescale - @value
  if candidates < until_accept {
    @value += candidates
    return 0
  }

  rest = candidates - until_accept
  @value = rest % @prescale
  1 + rest / @prescale
}

// The plain version of advance.
fn Counter.step_each(edit self, candidates: Count) -> Count {
  var accepted = 0
  for _ in 0..candidates {
    if @step() { accepted += 1 }
  }

  accepted
}
