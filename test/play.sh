#!/bin/sh
# Plays the built program, $PROGRAM, in an empty folder.
set -e

# A whole season, with every screen.
for day in 1 2 3 4 5 6 7; do
  printf '%s\n' help crew toys orders 'lineup dev ada effie cleo bo' 'inspect oil' 'fill all' \
    plan run report defects 'card 1' 'watch 12:00'
done > season
"$PROGRAM" --seed 1 < season > first
grep -q 'The season is over' first
test "$(grep -c '^--- Report on day' first)" = 14

# The same seed and commands give the same game, from a pipe too.
cat season | "$PROGRAM" --seed 1 > second
cmp first second

# Each answer arrives before the next line is typed.
mkfifo typed printed
"$PROGRAM" --seed 1 < typed > printed &
exec 3> typed 4< printed
echo 'inspect sand' >&3
timeout 20 grep -q 'Inspect: after sand' <&4
echo quit >&3
cat <&4 > /dev/null
wait $!

# Bytes that aren't text, very long lines and very many lines don't stop the game.
{
  printf '\377\376\033[2J\n'
  head -c 10000000 /dev/zero | tr '\0' x
  echo
  yes 'mix 999 tops 999 boats 999 horses 999 trains' | head -n 100000
  printf 'fill '
  seq 1000000 | tr '\n' ' '
  echo
  printf 'limit '
  yes 'bo sand' | head -n 1000000 | tr '\n' ' '
  echo
  echo run
} | "$PROGRAM" --seed 1 > rough
grep -q 'The open orders are numbered 1 to 6' rough
grep -q "Bo can't have two limits" rough
grep -q 'Report on day 1' rough
