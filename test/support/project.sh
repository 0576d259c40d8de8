# Read by the scripts that use the package as a user would. It leaves them in an empty project,
# which is removed when they end.
package=$PWD
project=$(mktemp -d)
trap 'rm -rf "$project"' EXIT
cd "$project"
stet new . tool empty > /dev/null

fail() {
  echo "$1"
  cat "$2"
  exit 1
}

add_package() {
  stet add "$package" retro/palette_fade > added.txt 2>&1 || fail "adding it failed" added.txt
}

# Prints the block of README.md that opens with "```stet example=NAME". It's given the name.
example() {
  awk -v opening='```stet example='"$1" \
    '/^```/ { inside = $0 == opening; found += inside; next } inside; END { exit found != 1 }' \
    "$package/README.md" ||
    { echo "README.md should have one example named $1" >&2; exit 1; }
}

# Runs src/main.stet into printed.txt. It's given a name for the program.
run() {
  stet run > printed.txt 2> errors.txt || fail "$1 doesn't run" errors.txt
}

# Releases src/main.stet, and runs it into printed.txt. It's given a name for the program.
release() {
  stet release > released.txt 2>&1 || fail "$1 isn't released" released.txt
  out/main > printed.txt 2> errors.txt || fail "$1 doesn't run" errors.txt
}

expect_printed() {
  [ "$(cat printed.txt)" = "$1" ] || fail "a program should have printed $1, and not:" printed.txt
}

# Expects a line of printed.txt to match a pattern.
expect_line() {
  grep -q "$1" printed.txt || fail "a program should have printed a line like $1, in:" printed.txt
}

# Expects src/main.stet not to compile, with an error that matches a pattern.
expect_error() {
  if stet check > checked.txt 2>&1; then fail "this was accepted:" src/main.stet; fi
  grep -q "$1" checked.txt || fail "the error should have been $1, and not:" checked.txt
}
