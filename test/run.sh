#!/bin/sh
# Plays the built game, $PROGRAM, through a pipe. It runs in an empty folder.
set -eu

expect_line() {
  grep -qxF -- "$1" out || { echo "expected '$1', but got: $(tail -n 40 out)"; exit 1; }
}

printf 'no\ndill 16\n' | "$PROGRAM" --seed 7 --day tuesday > out
expect_line 'You propose: you 10, Dill 16.'
expect_line 'Passed, by 10 votes to 0.'

# Neither one huge line nor a flood of useless ones gets in the way of the next move.
{
  yes 'dill 1' | head -n 2000000 | tr '\n' ' '
  echo
  yes 'dill 1.5' | head -n 100000
  echo 'dill 10'
} | "$PROGRAM" --seed 7 > out
expect_line 'You propose: you 29, Dill 10, Elder 0.'

# The largest match, from a file that's padded with blank lines. The last ledge refuses everything.
{
  yes '' | head -n 1000000
  water=100
  for name in A B C D E; do
    echo "${name}bcdefghijkl 1 $water"
    water=$((water - 6))
  done
  echo 'Fbcdefghijkl 100 70'
} > match.txt
for round in 1 2 3 4 5 6; do
  for voters in 5 4 3 2 1; do
    echo keep
    yes no | head -n "$voters"
  done
  echo
done | "$PROGRAM" --match match.txt > out
expect_line '--- Review of round 6 ---'
grep -q ' and Fbcdefghijkl tie, with 70 measures each\.$' out

# The longest run of moves that can be taken back is made and taken back 20,000 times.
{
  yes 'keep no yes no yes undo undo undo undo undo' | head -n 20000 | tr ' ' '\n'
  echo undo
} | "$PROGRAM" --match match.txt > out
[ "$(grep -c ' is taken back\.$' out)" = 100000 ] || { echo "an undo was missed"; exit 1; }
expect_line "There's nothing to take back."

echo 'Gil 1 1' >> match.txt
status=0
"$PROGRAM" --match match.txt > out 2> errors < /dev/null || status=$?
[ "$status" = 2 ] && [ ! -s out ] || { echo "a seventh ledge wasn't refused"; exit 1; }
grep -q 'line 1000007:' errors
