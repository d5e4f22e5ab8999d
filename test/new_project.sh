# For other scripts to source. It moves to a new project that has added the package, as a user
# would, and saves README.md's examples there as example1.stet and so on.
package=$PWD
project=$(mktemp -d)
trap 'rm -rf "$project"' EXIT
cd "$project"
cp "$package/package.stet" .
stet add "$package" local/anywhere
awk '/^```/ { file = /stet/ ? "example" ++count ".stet" : ""; next } file { print > file }' \
  "$package/README.md"
