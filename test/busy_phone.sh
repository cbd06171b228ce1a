#!/bin/sh
# Runs all ten minutes of the benchmark's load through an optimized build. The checksums cover
# every drive and report. If they have to change, first compare with the plain driver on the whole
# load, by setting `tenth` to a minute in tests/same.tests.
set -eu

folder=$(mktemp -d)
trap 'rm -rf "$folder"' EXIT

stet build bench/main.stet -o "$folder/bench"
"$folder/bench" 1 > "$folder/printed"
diff - "$folder/printed" <<END
3788 played, 4327 cut short, 1245 dropped
checksums: 610276433962527 3808364442861732873
END
