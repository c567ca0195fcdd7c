#!/bin/sh
# Runs each of the README's examples in a project of its own that has added this package, and
# compares what it prints with the text that follows it.
set -eu

package=$PWD
work=$(mktemp -d)
trap 'rm -rf "$work"' EXIT

awk -v work="$work" '
  /^```stet$/ { count += 1; file = work "/" count ".example"; next }
  /^```text$/ { file = work "/" count ".expected"; next }
  /^```$/ { file = "" }
  file != "" { print > file }
' README.md

cd "$work"
stet new user tool empty >/dev/null
cd user
stet add "$package" space/overpass >/dev/null

for example in "$work"/*.example; do
  cp "$example" src/main.stet
  stet run src/main.stet >"$work/printed"
  diff "${example%.example}.expected" "$work/printed"
done
