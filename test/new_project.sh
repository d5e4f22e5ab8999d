# For other scripts to source. It moves to a new project that has added the package, as a user
# would. It saves README.md's examples there as example1.stet and so on, and what they're shown to
# print as example1.out and so on.
package=$PWD
project=$(mktemp -d)
trap 'rm -rf "$project"' EXIT
cd "$project"
cp "$package/package.stet" .
stet add "$package" local/anywhere
awk '
  /^```stet/ { file = "example" ++count ".stet"; next }
  /^```text/ { file = "example" count ".out"; next }
  /^```/ { file = "" }
  file { print > file }
' "$package/README.md"
