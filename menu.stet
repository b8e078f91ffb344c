// The trigger menu, which is also the only way into bypass.

part of prescale

// A trigger line, and the prescale that it starts a run with.
pub data MenuLine { name: Text, prescale: Prescale }

// The lines are numbered from 0, in order.
pub type Menu {
  pub readonly lines: List<MenuLine>,
  pub readonly allows_bypass: Bool,
  pub readonly bypassed: List<Text>,  // The names of the lines whose veto is bypassed.
} where lines.size > 0
  claim @allows_bypass or @bypassed.is_empty()

  // A name stands for one line, so bypassing it can't bypass another.
  claim names_differ(@lines)

pub Menu is Equal

// Makes a menu with no line bypassed. It bans bypass, unless you allow it here.
pub fn Menu.new(take lines: List<MenuLine>, allows_bypass: Bool = false) -> Menu fails Problem {
  claim succeeds == (lines.size > 0 and names_differ(lines))
  claim if succeeds {
    result.lines == lines and result.allows_bypass == allows_bypass and result.bypassed.is_empty()
  }

  claim if lines.is_empty() { fails :no_lines }
  claim if fails and lines.size > 0 {
    fails :duplicate_name(name) and lines.count(line => line.name == name) >= 2
  }

  if lines.is_empty() { fail :no_lines }

  var seen = Set<Text>()
  for at, line in lines {
    invariant every name: Text { seen.has(name) == lines[..at].any(each => each.name == name) }

    if seen.has(line.name) { fail :duplicate_name(line.name) }
    seen.add(line.name)
  }

  Menu { lines, allows_bypass, bypassed: [] }
}

// Returns a calibration menu, in which the named lines and no others keep every candidate. Their
// counters run as usual, and each event that the prescale vetoes is flagged as bypassed.
pub restricted fn Menu.with_bypass(self, names: [Text]) -> Menu fails Problem {
  weakens "The named lines also keep the events that their prescales veto."

  claim succeeds
    == (@allows_bypass and every name in names { @lines.any(line => line.name == name) })
  claim if succeeds { result.bypassed == names }
  claim if not @allows_bypass { fails :bypass_banned }
  claim if fails and @allows_bypass {
    fails :unknown_name(name) and names.has(name) and not @lines.any(line => line.name == name)
  }

  // All else stays as it was, so a menu whose bypass was cleared can be bypassed again.
  claim if succeeds {
    result.lines == @lines and result.allows_bypass == @allows_bypass
  }

  if not @allows_bypass { fail :bypass_banned }
  for name in names { _ = @line_number(name) }
  Menu { ..self, bypassed: copy names }
}

// Returns the number by which a run knows a line.
pub fn Menu.line_number(self, name: Str) -> Size fails Problem {
  claim succeeds == @lines.any(line => line.name == name)
  claim if succeeds { result < @lines.size and @lines[result].name == name }
  claim if fails { fails :unknown_name(unknown) and unknown == name }

  @lines.find_where(line => line.name == name) else fail :unknown_name(name)
}

pub spec fn names_differ(lines: [MenuLine]) -> Bool {
  every i in 0..lines.size {
    every j in 0..i { lines[i].name != lines[j].name }
  }
}

// Whether the menu's line of that number has this name, starting prescale and mode.
pub spec fn Menu.describes(self, number: Int, name: Str, prescale: Int, is_bypassed: Bool) -> Bool {
  0 <= number < @lines.size
    and @lines[number].name == name
    and @lines[number].prescale == prescale
    and is_bypassed == @bypassed.has(@lines[number].name)
}
