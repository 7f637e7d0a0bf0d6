#!/bin/sh
# Tries the built program, $PROGRAM, on input that no player would type, and on streams that fail.
set -eu

# Bytes that aren't text, and a line of 20 MB, are just commands that it doesn't know.
{
  printf '\377\000\033[2J\n'
  head -c 20000000 /dev/zero | tr '\0' x
  printf '\nquit\n'
} | "$PROGRAM" --job 1 > out
test "$(grep -c "That isn't a command" out)" = 2
grep -q 'You hang up your apron' out

# Input that can't be read, and output that can't be written, each end the game with exit code 1.
status=0
"$PROGRAM" --job 1 < . > out 2> error || status=$?
test "$status" = 1
grep -q '^one-screw: ' error

for option in --job=1 --help; do
  status=0
  "$PROGRAM" "$option" < /dev/null > /dev/full 2> error || status=$?
  test "$status" = 1
  grep -q '^one-screw: ' error

  status=0
  "$PROGRAM" "$option" < /dev/null >&- 2> error || status=$?
  test "$status" = 1
  grep -q '^one-screw: ' error
done
