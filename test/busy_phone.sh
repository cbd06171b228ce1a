#!/bin/sh
# Runs all ten minutes of the benchmark's load through an optimized build. The expected lines came
# from the driver before it was tuned, and the checksums cover every drive and report.
set -eu

folder=$(mktemp -d)
trap 'rm -rf "$folder"' EXIT

stet build bench/main.stet -o "$folder/bench"
"$folder/bench" 1 > "$folder/printed"
diff - "$folder/printed" <<END
3788 played, 4333 cut short, 1239 dropped
checksums: 496284769121482 -8905982010155516951
END
