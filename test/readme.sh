#!/bin/sh
# Runs README.md's four examples as a user would, and sees that they print what their comments say.
set -e

package=$PWD
app=$(mktemp -d)
trap 'rm -rf "$app"' EXIT
cd "$app"
mkdir src
head -n 1 "$package/package.stet" > package.stet
stet add "$package" physics/prescale > /dev/null 2>&1

# Prints example number $1.
example() {
  awk -v wanted="$1" '
    /^```/ { is_inside = $0 == "```stet" && ++seen == wanted; next }
    is_inside
  ' "$package/README.md"
}

# Runs the program on standard input. The comment after each print is what it should print.
run() {
  cat > src/main.stet
  stet build --dev -o program > report 2>&1 || { cat report; exit 1; }
  ./program > printed
  [ -s printed ] || { echo "an example printed nothing"; exit 1; }
  sed -n 's|.*Console.print(.*)  // ||p' src/main.stet | diff - printed
}

example 1 | run
example 3 | run
example 4 | run

# The second is only the body of a main.
{
  printf 'import physics/prescale { Menu, MenuLine, Run }\n\nfn main() {\n'
  example 2 | sed 's/^/  /'
  echo '}'
} | run
