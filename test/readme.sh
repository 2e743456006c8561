#!/bin/sh
# Runs each example in README.md as a newcomer would, and compares what it prints with what's shown.
set -eu

package=$PWD
project=$(mktemp -d)
trap 'rm -rf "$project"' EXIT
cd "$project"
stet new . tool empty
stet add "$package" local/wholefit

awk '
  /^```stet$/ { file = "example" ++n ".code"; next }
  /^```text$/ { file = "example" n ".shown"; next }
  /^```$/ { file = ""; next }
  file { print > file }
' "$package/README.md"

for code in example*.code; do
  cp "$code" src/main.stet
  stet run > printed
  diff "${code%.code}.shown" printed
done
