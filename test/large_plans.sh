#!/bin/sh
# Runs the programs in test/large/. They're built first, since a script in Stet isn't optimized.
set -eu

built=$(mktemp -d)
trap 'rm -rf "$built"' EXIT

for name in busy_camera told_shots waiting; do
  stet build "test/large/$name.stet" -o "$built/$name" >/dev/null
  "$built/$name"
done
