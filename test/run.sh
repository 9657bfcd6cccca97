#!/bin/sh
# Plays the built game, $PROGRAM, through a pipe. It runs in an empty folder.
set -eu

expect_line() {
  grep -qxF -- "$1" out || { echo "expected '$1', but got: $(tail -n 40 out)"; exit 1; }
}

printf 'no\ndill 16\n' | "$PROGRAM" --seed 7 --day tuesday > out
expect_line 'You propose: you 10, Dill 16.'
expect_line 'Passed, by 10 votes to 0.'

# Neither one huge line nor a flood of useless ones gets in the way of the next move.
{
  yes 'dill 1' | head -n 2000000 | tr '\n' ' '
  echo
  yes 'dill 1.5' | head -n 100000
  echo 'dill 10'
} | "$PROGRAM" --seed 7 > out
expect_line 'You propose: you 29, Dill 10, Elder 0.'
