SHARING THE VANISHING WATERFALL

Type rules for the details, hint for help with the reasoning, or quit.

=== Round 1 of 3 ===
        votes  water
  Dill      3     39  ##~~~~~~~~~~~~~ <- now
  Ann       4     30  ####..........
  Bo        6     20  ######.......

It takes 7 of the 13 votes in reach to pass.
Dill proposes: Dill 29, Ann 10, Bo 0.
> Ann, do you accept? Type yes or no.
There's nothing to take back.
> Ann, do you accept? Type yes or no.
> Bo, do you accept? Type yes or no.
Ann's vote is taken back.
> Ann, do you accept? Type yes or no.
There's nothing to take back.
> Ann, do you accept? Type yes or no.
> Bo, do you accept? Type yes or no.
  For:     Dill (3) and Ann (4)
  Against: Bo (6)
Passed, by 7 votes to 6.

--- Standings ---
  round   1  in all
  Dill   29      29
  Ann    10      10
  Bo      0       0
> Press Enter for the next round, or type quit.

--- Review of round 1 ---
Working backward, each proposer's best shares are:
  If it reaches  water  Dill  Ann  Bo
  Bo                20     -    -  20
  Ann               30     -    9  21
  Dill              39    29   10   0

Dill needed 4 votes from below.
       votes  by waiting  price  offered  cheapest deal
  Ann      4           9     10       10             10
  Bo       6          21     22        0              0
No majority was cheaper.
Ann was right to accept 10, since waiting was worth 9.
Bo's vote couldn't change the result.

--- Standings ---
  round   1  in all
  Dill   29      29
  Ann    10      10
  Bo      0       0

The match is unfinished, so nobody wins.
