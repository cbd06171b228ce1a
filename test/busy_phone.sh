#!/bin/sh
# Runs all ten minutes of the benchmark's load through an optimized build. The checksums cover
# every drive and report. If they have to change, first compare with the plain driver on the whole
# load, by setting `tenth` to a minute in tests/same.tests.
set -eu

folder=$(mktemp -d)
trap 'rm -rf "$folder"' EXIT

stet build bench/main.stet -o "$folder/bench"
"$folder/bench" 1 > "$folder/printed"
diff - "$folder/printed" <<END
3792 played, 4328 cut short, 1240 dropped
checksums: 569915749781362 -3013156623441020
END
