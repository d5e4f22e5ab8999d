#!/bin/sh
# Runs the benchmark on a little data.
set -eu

folder=$(mktemp -d)
trap 'rm -rf "$folder"' EXIT
stet build bench/main.stet -o "$folder/main"
"$folder/main" 1 logs > "$folder/times"
grep -q '^logs: .*decode on 1' "$folder/times"
