#!/bin/sh
# Nothing in the package stops the release of a game that must not panic. This game calls every
# function that it can, with any arguments and with curves of its own.
set -eu

. test/support/project.sh
add_package

cp "$package/test/support/every_function.txt" src/main.stet

# A function that's added to a public module, to one of its parts or to Color has to be called too.
public=$(grep -l '^pub module\|^part of' "$package"/*.stet)
names=$(sed -n 's/^pub \(inline \)\{0,1\}fn \([A-Za-z]*\.\)\{0,1\}\([a-z_0-9]*\).*/\3/p' \
  $public "$package/color.stet")
for name in $names; do
  grep -q "\.$name\b" src/main.stet || fail "this game doesn't call $name" src/main.stet
done

release "a game that calls every function"

# A game's own curve can still stop its release.
sed 's/^type Steps = .*/type Steps = List<Int>/' src/main.stet > risky.txt
mv risky.txt src/main.stet
if stet prove > proved.txt 2>&1; then fail "a curve that may panic was accepted" proved.txt; fi
grep -q '^src/main.stet:10:.*unproved' proved.txt || fail "the curve wasn't blamed" proved.txt
