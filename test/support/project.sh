# Read by the scripts that use the package as a user would. It leaves them in an empty project,
# which is removed when they end.
package=$PWD
project=$(mktemp -d)
trap 'rm -rf "$project"' EXIT
cd "$project"
stet new . tool empty > /dev/null

fail() {
  echo "$1"
  cat "$2"
  exit 1
}

add_package() {
  stet add "$package" retro/palette_fade > added.txt 2>&1 || fail "adding it failed" added.txt
}

# Prints the README's nth block of Stet code.
example() {
  awk -v n="$1" '/^```stet/ { inside = ++seen == n; next } /^```/ { inside = 0 } inside' \
    "$package/README.md"
}

# Releases src/main.stet, and runs it into printed.txt. It's given a name for the program.
release() {
  stet release > released.txt 2>&1 || fail "$1 isn't released" released.txt
  out/main > printed.txt 2> errors.txt || fail "$1 doesn't run" errors.txt
}

expect_printed() {
  [ "$(cat printed.txt)" = "$1" ] || fail "a program should have printed $1, and not:" printed.txt
}
