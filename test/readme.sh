#!/bin/sh
# Runs each of the README's examples in a program of its own that adds this package, as a user would,
# and expects the output that's shown below it.
set -e

package=$(pwd)
project=$(mktemp -d)
trap 'rm -rf "$project"' EXIT
cd "$project"
cp "$package/package.stet" .
stet add "$package" local/meshpack

awk '
  /^```stet$/ { count++; file = "example" count ".stet"; next }
  /^```text$/ { file = "example" count ".txt"; next }
  /^```$/ { file = "" }
  file != "" { print > file }
' "$package/README.md"

for example in example*.stet; do
  stet run "$example" > printed.txt
  diff "${example%.stet}.txt" printed.txt
done
