#!/bin/sh
# Follows README.md as a new user would: adds the package to an empty project, releases the
# example, and compares what it prints with the comments on its `Console.print` lines.
set -eu

package=$PWD
project=$(mktemp -d)
trap 'rm -rf "$project"' EXIT
cd "$project"
mkdir src
head -n 1 "$package/package.stet" > package.stet

name=$(sed -n 's/.*`stet add PATH_TO_THIS_FOLDER \([^`]*\)`.*/\1/p' "$package/README.md")
stet add "$package" "$name"

sed -n '/^```stet$/,/^```$/{/^```/!p;}' "$package/README.md" > src/main.stet
sed -n 's|^ *Console\.print(.*)  // ||p' src/main.stet > expected.txt
test -s expected.txt

stet release
out/main > printed.txt
diff expected.txt printed.txt
