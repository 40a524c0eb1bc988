#!/bin/sh
# Runs each of README.md's examples that has a main in a new project, as a user would. It has to
# print what the comments on its `Console.print` lines say.
set -eu

package=$PWD
project=$(mktemp -d)
trap 'rm -rf "$project"' EXIT
cd "$project"

cp "$package/package.stet" .
stet add "$package" sync/changes
echo "  may use Random" >>package.stet
mkdir src

awk '/^```$/ { file = "" } file { print >file } /^```stet$/ { file = "example" ++n }' \
  "$package/README.md"

programs=$(grep -l '^fn main' example*)
for program in $programs; do
  cp "$program" src/main.stet
  sed -n 's|.*Console.print(.*)  // ||p' src/main.stet >expected
  stet run src/main.stet >printed
  diff expected printed
done
