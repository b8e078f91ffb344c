#!/bin/sh
# Builds programs that add this package, to see that a program's limits can ban bypass.
set -e

. test/caller.sh
cp package.stet unlimited

# Builds a program that gets its run from the expression $1, under the limit $2 if there is one.
build() {
  cp unlimited package.stet
  if [ -n "$2" ]; then printf '\nlimits\n  %s\n' "$2" >> package.stet; fi
  cat > src/main.stet <<END
import physics/prescale { Menu, MenuLine, Run }

fn main() {
  menu = Menu.new([MenuLine { name: "muon", prescale: 3 }], allows_bypass: true)
  var run = $1
  Console.print("{run.offer(0, 1)}")
}
END
  stet build -o program > report 2>&1
}

# The program builds, and its first candidate gets the verdict $3.
allowed() {
  build "$1" "$2" || fail "$1 wasn't built"
  verdict=$(./program)
  [ "$verdict" = "$3" ] || { echo "$1 gave $verdict, and not $3"; exit 1; }
}

# The program doesn't build, because it calls $3.
banned() {
  if build "$1" "$2"; then echo "$1 was built in spite of: $2"; exit 1; fi
  grep -q "^src/main.stet:.*over-limits.*$3" report || fail "$1 wasn't refused for calling $3"
}

by_name='nobody may use physics/prescale.Menu.with_bypass'
all='nobody may use other opt-outs'

allowed 'Run.new(menu.with_bypass(["muon"]))' '' bypassed
for ban in "$by_name" "$all"; do
  allowed 'Run.new(menu)' "$ban" vetoed
  banned 'Run.new(menu.with_bypass(["muon"]))' "$ban" Menu.with_bypass
done

# Reopening isn't a way into bypass, so a production program may use it.
allowed 'Run.reopen(Run.new(menu).record())' "$by_name
  $all" vetoed
