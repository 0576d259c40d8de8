#!/bin/sh
# Publishes the package to a scratch folder, and releases games that trust that version. It can take
# over a minute, so the gate doesn't run it. Run it from the package's folder if a claim changes.
set -eu

. test/support/project.sh

# Publishing writes package.proved beside the source, so it's given a copy.
copy=$(mktemp -d)
trap 'rm -rf "$project" "$copy"' EXIT
cp -R "$package"/*.stet "$package"/*.tests "$package/proved" "$package/proofs" "$copy"
published=$project/tmp/published
(cd "$copy" && stet publish "$published" palette_fade 1.0) > published.txt 2>&1 ||
  fail "publishing failed" published.txt

stet add "$published"/*.tar retro/palette_fade > added.txt 2>&1 || fail "adding it failed" added.txt
sed 's/^package retro.*/& trusted/' package.stet > trusting.txt
mv trusting.txt package.stet

# A game gets rules 1 and 2 of NOTES.md for a single fade, and that nothing panics, without proving
# any line of the package.
cat > src/main.stet <<'END'
must not panic

import retro/palette_fade { Color, Fade, Plan, is_on_the_way }
import retro/palette_fade/curves
import retro/palette_fade/preview

fn plan_for(fade: Fade, levels: List<u8>) -> Plan {
  claim succeeds == fade.is_valid()
  claim if succeeds { result.frames[0].palette == fade.start }
  claim if succeeds {
    every entry in fade.entries {
      result.frames[fade.frame_count].palette[entry] == fade.target[entry]
    }
  }

  claim if succeeds {
    every number in 1..=fade.frame_count {
      every entry, target in fade.target {
        is_on_the_way(
          result.frames[number].palette[entry],
          result.frames[number - 1].palette[entry],
          target,
        )
      }
    }
  }

  claim if succeeds {
    every frame in result.frames {
      every entry, start in fade.start { fade.entries.has(entry) or frame.palette[entry] == start }
    }
  }

  fade.plan(progress => 3 * curves.ease_in(progress) - 20_000, levels)
}

fn main() {
  fade = Fade { start: [Color.rgb(0x646464)], target: [Color.rgb(0)], frame_count: 4, entries: [0] }
  Console.print(preview.listing(plan_for(fade, [0, 85, 170, 255])))
}
END
stet prove -v > proved.txt 2>&1 || fail "a game can't rely on rules 1 and 2" proved.txt
if grep -q '^deps/' proved.txt || ! grep -q 'the claims of retro/palette_fade' proved.txt; then
  fail "a game has to prove the package's claims again" proved.txt
fi

# Trusting the package mustn't stop a release either, as it does if too much is set aside.
cp "$package/test/support/every_function.txt" src/main.stet
release "a game that trusts the package, and calls every function"

if grep -q 'unproved\|not-assumed\|will have to prove' published.txt; then
  fail "importers can't rely on the published version" published.txt
fi
