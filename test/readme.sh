#!/bin/sh
# Runs the examples in README.md from a new project, as a user would.
set -eu

package=$PWD
project=$(mktemp -d)
trap 'rm -rf "$project"' EXIT
cd "$project"
cp "$package/package.stet" .
stet add "$package" local/anywhere
awk '/^```/ { file = /stet/ ? "example" ++count ".stet" : ""; next } file { print > file }' \
  "$package/README.md"

stet run example1.stet > first
grep -qx "she sells sea shells on the sea shore" first

stet run example2.stet > second
printf '%s\n' abcabcabca "the stream is said to have 16 bits, and its bytes have 8" | diff - second

stet run example3.stet
cmp shells.txt shells.unpacked
test "$(wc -c < shells.packed)" -lt "$(($(wc -c < shells.txt) / 2))"
