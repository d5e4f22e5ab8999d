#!/bin/sh
# Releases README.md's examples from a new project, and then a program for each of the package's
# calls. A release proves just the claims that its program needs, and without our proofs/found/, so
# it can fail where `stet prove` passes here.
#
# The first run takes a few minutes. Run it from the package's folder after any change to coder/.
set -eu

. test/new_project.sh

stet needs example3.stet block >> package.stet
for example in example*.stet; do stet release "$example"; done
test "$(out/example1 | sed -n 2p)" = "she sells sea shells on the sea shore"
test "$(out/example2 | sed -n 1p)" = abcabcabca
out/example3
cmp shells.txt shells.unpacked

# Each line is a program's statements.
cat > calls <<'END'
_ = anywhere.build("ab").recovery.mean_bits()
_ = anywhere.measure_recovery(code(), "ab")
_ = anywhere.encode(code(), "ab").stream()
_ = anywhere.decode(code(), anywhere.Stream.of([1], 8), 4)
var output = [u8(0); 8]; _ = anywhere.decode_into(code(), anywhere.Stream.of([1], 8), edit output, 4)
_ = anywhere.pack(code(), "ab")
_ = anywhere.unpack("ab", 4)
var output = [u8(0); 8]; _ = anywhere.unpack_into("ab", edit output, 4)
var work = anywhere.Decoding.new(code(), 8, 4); _ = work.add([1]); _ = work.finish()
var work = anywhere.Unpacking.new(4); _ = work.add("ab"); _ = work.finish()
var work = anywhere.Encoding.new(code()); _ = work.add("ab"); _ = work.finish()
var work = anywhere.Packing.new(code()); _ = work.add("ab"); _ = work.finish()
END

for name in $(sed -n 's/^pub fn \([a-z_]*\).*/\1/p' "$package/anywhere.stet"); do
  grep -qF "anywhere.$name(" calls || { echo "no program calls $name"; exit 1; }
done

while read -r statements; do
  echo "$statements"
  cat > caller.stet <<END
import local/anywhere { Code, Word }

pub fn code() -> Code { Code.of([Word.of(97, 0, 1), Word.of(98, 1, 1)]) }

fn main() { $statements }
END
  stet fmt caller.stet
  stet release caller.stet < /dev/null
done < calls
