#!/bin/sh
# Publishes the package to a scratch folder. That can take over a minute, so the gate doesn't run
# this. Run it from the package's folder, after a change to any claim.
set -eu

. test/support/project.sh

published=$project/tmp/published
(cd "$package" && stet publish "$published" palette_fade 1.0) > published.txt 2>&1 ||
  fail "publishing failed" published.txt
if grep -q 'unproved\|not-assumed\|will have to prove' published.txt; then
  fail "importers can't rely on the published version" published.txt
fi
