#!/bin/sh
# Adds the package to a new project, as a user would, and checks that no code is left that could
# panic. `stet prove` passes even if a module lacks its `must not panic`, and only `stet add` tells.
set -eu

package=$PWD
project=$(mktemp -d)
trap 'rm -rf "$project"' EXIT
cd "$project"

fail() {
  echo "$1"
  cat "$2"
  exit 1
}

stet new . tool empty > /dev/null
stet add "$package" retro/palette_fade > added.txt 2>&1 || fail "adding it failed" added.txt
if grep -qi 'unproved\|not proved\|panic' added.txt; then
  fail "adding it reported something that isn't proved" added.txt
fi
