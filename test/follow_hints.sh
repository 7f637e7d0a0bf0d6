#!/bin/sh
# Plays the largest machines through pipes, typing each hint as it comes. This only ends if the built
# program, $PROGRAM, answers each line before it reads the next.
set -eu

mkfifo typed shown
timeout 120 "$PROGRAM" --job 1 --difficulty hard < typed > shown &
game=$!
exec 3> typed 4< shown

played=0
matched=0
while IFS= read -r line <&4; do
  case $line in
    'Job '* | '['*) echo hint >&3 ;;
    'The mechanic suggests: '*) echo "${line#*: }" >&3 ;;
    'You matched the mechanic to the second.') matched=$((matched + 1)) ;;
    'Type next for another job'*)
      played=$((played + 1))
      if [ "$played" -lt 10 ]; then echo next >&3; else echo quit >&3; fi
      ;;
  esac
done

wait "$game"
test "$matched" = 10
