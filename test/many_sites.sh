#!/bin/sh
# Runs optimized code on a block of 100,000 sites. The benchmark fails if the monitor's totals are wrong.
set -e
folder=$(mktemp -d)
trap 'rm -r "$folder"' EXIT
stet build bench/main.stet -o "$folder/bench"
"$folder/bench" 100000
