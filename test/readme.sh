#!/bin/sh
# Runs the examples in README.md from a new project, as a user would.
set -eu

. test/new_project.sh

stet run example1.stet > first
diff example1.out first

stet run example2.stet > second
diff example2.out second

# The file example's other tests run examples/files.stet, which may only differ in its import.
grep -v '^import anywhere' "$package/examples/files.stet" > tested
grep -v '^import local/anywhere' example3.stet | diff tested -

stet run example3.stet
cmp shells.txt shells.unpacked
test "$(wc -c < shells.packed)" -lt "$(($(wc -c < shells.txt) / 2))"

# A release proves some of the package's claims again. Those of decoding take minutes, so this one
# only builds a code.
cat > builds.stet <<'END'
import local/anywhere

fn main() { Console.print("{anywhere.build("abracadabra").code.words.size}") }
END
stet release builds.stet
test "$(out/builds)" = 5
