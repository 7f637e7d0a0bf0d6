#!/bin/sh
# Tries the built program, $PROGRAM, on input that no player would type.
set -eu

# Bytes that aren't text, and a line of 20 MB, are just commands that it doesn't know.
{
  printf '\377\000\033[2J\n'
  head -c 20000000 /dev/zero | tr '\0' x
  printf '\nquit\n'
} | "$PROGRAM" --job 1 > out
test "$(grep -c "That isn't a command" out)" = 2
grep -q 'You hang up your apron' out
