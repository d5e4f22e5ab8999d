#!/bin/sh
# Runs the benchmarks on a little data.
set -eu

folder=$(mktemp -d)
trap 'rm -rf "$folder"' EXIT
stet build bench/main.stet -o "$folder/main"
"$folder/main" 1 logs > "$folder/times"
grep -q '^logs: .*decode on 1' "$folder/times"

stet build bench/parts.stet -o "$folder/parts"
"$folder/parts" 1 > "$folder/times"
test "$(wc -l < "$folder/times")" = 14
head -n 1 "$folder/times" | grep -q '^encode '
tail -n 1 "$folder/times" | grep -q '^unpack on 1 in 64 KB '
