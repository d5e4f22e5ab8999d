#!/bin/sh
# Tries README.md's file example on real files.
set -eu

folder=$(mktemp -d)
trap 'rm -rf "$folder"' EXIT
stet build examples/command.stet -o "$folder/files"
cd "$folder"

unpacks_to() {
  ./files unpack "$1" unpacked
  cmp unpacked "$2"
}

echo "a file is packed onto itself, by any of its names"
yes "she sells sea shells" | head -c 1000000 > shells
for output in s soft hard; do
  rm -f s soft hard
  cp shells s
  ln -s s soft
  ln s hard
  ./files pack s $output
  unpacks_to $output shells
done

echo "a file that gives its size as 0 is packed whole, and an empty one still packs"
cat /proc/version > version
: > empty
./files pack shells packed
./files pack /proc/version packed
unpacks_to packed version
./files pack empty packed
unpacks_to packed empty

echo "what isn't a plain file is refused, and the earlier packed data is kept"
./files pack shells packed
for input in /dev/stdin /dev/zero . missing; do
  if echo piped | ./files pack $input packed; then exit 1; fi
  unpacks_to packed shells
done
