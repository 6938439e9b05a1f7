#!/bin/sh
# Releases README.md's example of planning within a budget, which reaches every planner.
# slow/importer.sh releases more programs.
set -eu
. test/helpers/callers.sh

# The package's `must` lines have `stet add` prove it all again, which alone takes a minute. So this
# adds a copy with those turned off. The release still needs the same claims.
copy_package
sed 's|^must |// must |' leastmem.stet > "$work/package/leastmem.stet"
add_package "$work/package"

expect_example '## Planning within a budget'
