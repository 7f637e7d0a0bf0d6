#!/bin/sh
# The built program, $PROGRAM, has five seconds to play and review 1,000 moves in a hard job. The
# moves go through every choice of the four covers and rule out few holes, so each search is large.
set -eu

round=0
while [ "$round" -lt 31 ]; do
  for move in 'off A' 'off B' 'on A' 'off C' 'off A' 'on B' 'on A' 'off D' \
    'off A' 'off B' 'on A' 'on C' 'off A' 'on B' 'on A' 'on D'; do
    echo "$move"
  done
  round=$((round + 1))
done > covers

{
  printf 'tilt\nrock\nshake\ntilt\n'
  cat covers
  printf 'off B\ntilt\nrock\non B\n'
  cat covers
  echo review
} > typed

timeout 5 "$PROGRAM" --job 54 --difficulty hard < typed > out
test "$(grep -cE '^(o(n|ff) [A-D]|tilt|rock|shake) +[-+0-9]' out)" = 1000
grep -q '^This job: ' out

# It has as long to do the same for a player who gives up first.
{
  sed '$d' typed
  printf 'give up\nreview\n'
} | timeout 5 "$PROGRAM" --job 54 --difficulty hard > out
test "$(grep -cE '^(o(n|ff) [A-D]|tilt|rock|shake) +[-+0-9]' out)" = 1000
