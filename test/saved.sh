#!/bin/sh
# Checks a saved queue with real processes and a real disk: its lock, a kill, damage and its size.
# It makes an optimized build, since a development one is too slow for 100,000 actions.
set -eu

work=$(mktemp -d)
child=
trap '[ -z "$child" ] || kill -9 "$child"; rm -rf "$work"' EXIT
stet build test_programs/saved.stet -o "$work/saved"

# Usage: expect_count FOLDER PATTERN
expect_count() {
  printed=$(timeout 10 "$work/saved" count "$work/$1" 2>&1) || true
  case $printed in
    $2) ;;
    *) echo "expected $2, but got: $printed" >&2; exit 1 ;;
  esac
}

"$work/saved" hang "$work/killed" 2>"$work/log" &
child=$!
until grep -q hanging "$work/log"; do kill -0 "$child"; sleep 0.1; done
expect_count killed '*in use*'
rm "$work/killed/lock"
expect_count killed '*in use*'

kill -9 "$child"
wait "$child" || true
child=
expect_count killed '100 retrying'

file=$work/killed/queue
at=$(grep -abo release-1 "$file" | head -n 1 | cut -d : -f 1)
printf R | dd of="$file" bs=1 seek="$at" conv=notrunc status=none
expect_count killed '*damaged*'
printf r | dd of="$file" bs=1 seek="$at" conv=notrunc status=none
expect_count killed '100 retrying'

"$work/saved" fill "$work/large" 1000 0
expect_count large '100000 queued'
