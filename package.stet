stet 55

limits
  // A rerun keeps the same events only if the package reads no clock, random numbers or other input.
  only demo/, test/ may use ports
