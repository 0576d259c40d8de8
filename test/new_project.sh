#!/bin/sh
# Adds the package to a new project, which should be told of nothing that isn't proved.
set -eu

. test/support/project.sh

# `stet prove` passes even if a module lacks its `must not panic`, and only `stet add` tells.
add_package
if grep -qi 'unproved\|not proved\|panic' added.txt; then
  fail "adding it reported something that isn't proved" added.txt
fi
