#!/bin/sh
# Checks programs that try to go around the package's calls, to see that none of them compiles.
set -e

. test/caller.sh
printf '\nlimits\n  nobody may use physics/prescale.Menu.with_bypass\n' >> package.stet

# Checks a program that has the statement $1 on its line 8.
check() {
  cat > src/main.stet <<END
import bytes
import json
import physics/prescale { Counter, Line, Menu, MenuLine, Record, Run }

fn main() {
  var menu = Menu.new([MenuLine { name: "muon", prescale: 3 }], allows_bypass: true)
  var run = Run.new(menu), line = copy run.lines[0], counter = Counter.new(3)
  $1
  Console.print("{run.menu == menu} {run.lines[0] == line} {line.counter == counter}")
}
END
  stet check > report 2>&1
}

# The statement $2 is refused, with the error $1.
refused() {
  if check "$2"; then echo "this compiles: $2"; exit 1; fi
  grep -q "^src/main.stet:8:[0-9]*: error: $1:" report || fail "this doesn't give $1: $2"
}

# The program is sound, if its statement is.
check 'run = Run.replay(menu, json.decode_strict<Record>(""))' || fail "a sound program is refused"

# A reader makes a value without any call, so it could make one that's bypassed.
for type in Menu Run Line; do
  refused unmet-trait "_ = json.try_decode<$type>(\"\")"
  refused unmet-trait "_ = bytes.try_decode<$type>(\"\")"
done

# Nor can a program turn bypass on by hand, or lift a menu's ban.
refused private-field 'menu = Menu { ..menu, bypassed: ["muon"] }'
refused private-field 'menu.bypassed.push("muon")'
refused private-field 'menu.allows_bypass = true'
refused private-field 'run.menu = menu'
refused private-field 'line.is_bypassed = true'
refused not-public 'line = Line.new("muon", 3, true)'
refused not-public 'line = Line.replay(run.record().lines[0])'

# Nor can it move a counter, or change a prescale in the middle of a block.
refused private-field 'counter.value = 2'
refused private-field 'counter.prescale = 5'
refused private-field '_ = line.counter.step()'
refused private-field 'run.lines[0] = line'
refused private-field 'run.block += 1'

# Nor can it change a tally's events behind its running count.
refused private-field 'var tally = copy line.current; tally.kept.clear()'
refused private-field 'var tally = copy run.event_tallies[0]; tally.kept.clear()'

# Nor can it change a run's count of whole events.
refused private-field 'run.event_tallies[0].offered = 5'
