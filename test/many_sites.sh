#!/bin/sh
# Runs optimized code on a block of 100,000 sites. The benchmark fails if the monitor's totals are wrong.
set -e
folder=$(mktemp -d)
trap 'rm -r "$folder"' EXIT
stet build bench/main.stet -o "$folder/bench"
"$folder/bench" 100000

# The block can't hold this many kept sites, so declarations drop them.
"$folder/bench" 100000 100000
