# Sourced by each script that tries the package as a user would. It makes an empty project that has
# added the package, and goes into it. The project is removed when the script ends.
#
# It has no #! line, so stet doesn't run it as a test of its own.

package=$PWD
app=$(mktemp -d)
trap 'rm -rf "$app"' EXIT
cd "$app"
mkdir src
head -n 1 "$package/package.stet" > package.stet

# The scripts send each command's output to the file `report`. This shows it, and fails the script.
fail() {
  echo "$1"
  cat report
  exit 1
}

stet add "$package" physics/prescale > report 2>&1 || fail "the package couldn't be added"
