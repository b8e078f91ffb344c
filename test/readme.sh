#!/bin/sh
# Runs each of README.md's examples as a user would. The comment after a print is what it has to
# print.
set -e

. test/caller.sh

# Each example goes in a file that's named for its line in README.md. A block that doesn't name its
# language is refused, since it could be an example that would go untried.
mkdir examples
awk '
  /^ *```/ && is_inside { is_inside = 0; next }
  /^ *```/ {
    if ($0 ~ /``` *$/) { print "README.md:" NR ": this block names no language"; exit 1 }
    is_inside = 1
    file = $0 ~ /```stet/ ? "examples/" NR : ""
    next
  }
  is_inside && file { print > file }
' "$package/README.md"
[ -n "$(ls examples)" ] || { echo "README.md has no examples"; exit 1; }

for line in $(ls examples); do
  example="the example at README.md:$line"
  cp "examples/$line" src/main.stet
  stet build --dev -o program > report 2>&1 || fail "$example doesn't build"
  ./program > printed 2> report || fail "$example failed"
  [ -s printed ] || fail "$example printed nothing"
  sed -n 's|.*Console.print(.*)  // ||p' src/main.stet | diff - printed > report \
    || fail "$example doesn't print what its comments say"
done
