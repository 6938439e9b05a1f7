#!/bin/sh
# Adds the package to a new program that may neither panic nor loop forever, and releases it. Stet
# proves the package's code afresh there, which can fail even though the package's own proofs pass.
set -eu

package=$PWD
work=$(mktemp -d)
trap 'rm -rf "$work"' EXIT

stet new "$work/caller" tool empty > /dev/null
cd "$work/caller"
stet add "$package" vendor/leastmem > /dev/null

cat > src/main.stet <<'END'
must not panic
must terminate

import vendor/leastmem { Node, Tree, best_plan }

fn main() -> u8 {
  tree = Tree([Node { size: 1 }, Node { size: 2, parent: 0 }])
  if best_plan(tree).peak == 3 { 0 } else { 1 }
}
END

stet release
out/main
