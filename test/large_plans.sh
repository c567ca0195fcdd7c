#!/bin/sh
# Runs the programs in test/large/. They're built first, since a script in Stet isn't optimized.
set -eu

built=$(mktemp -d)
trap 'rm -rf "$built"' EXIT

# They run side by side, since one after another they take over a minute.
pids=
for name in busy_camera busy_year told_shots waiting; do
  (stet build "test/large/$name.stet" -o "$built/$name" >/dev/null && "$built/$name") &
  pids="$pids $!"
done

status=0
for pid in $pids; do wait "$pid" || status=1; done
exit "$status"
