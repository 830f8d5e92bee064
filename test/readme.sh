#!/bin/sh
# Follows README.md as a new user would: adds the package to an empty project, releases each
# example, and compares what it prints with the comments on its `Console.print` lines.
set -eu

package=$PWD
project=$(mktemp -d)
trap 'rm -rf "$project"' EXIT
cd "$project"
mkdir src
head -n 1 "$package/package.stet" > package.stet

name=$(sed -n 's/.*`stet add PATH_TO_THIS_FOLDER \([^`]*\)`.*/\1/p' "$package/README.md")
stet add "$package" "$name"

examples=$(grep -c '^```stet$' "$package/README.md")
for example in $(seq "$examples"); do
  awk -v wanted="$example" '
    /^```$/ { inside = 0 }
    inside { print }
    /^```stet$/ { inside = ++seen == wanted }
  ' "$package/README.md" > src/main.stet
  sed -n 's|^ *Console\.print(.*)  // ||p' src/main.stet > expected.txt
  test -s expected.txt

  stet release
  out/main > printed.txt
  diff expected.txt printed.txt
done
