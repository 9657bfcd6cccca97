SHARING THE VANISHING WATERFALL

Type rules for the details, hint for help with the reasoning, or quit.

=== Round 1 of 3 ===
        votes  water
  Ann       3     39  ##~~~~~~~~~~~~~ <- now
  Dill      4     30  ####..........
  Bo        6     20  ######.......

It takes 7 of the 13 votes in reach to pass.
> Ann, share out 39 measures, as in "bo 5". You keep the rest.

Ann proposes: Ann 38, Dill 1, Bo 0.
> Bo, do you accept? Type yes or no.
Ann's proposal is taken back.
> Ann, share out 39 measures, as in "bo 5". You keep the rest.

Ann proposes: Ann 29, Dill 10, Bo 0.
> Bo, do you accept? Type yes or no.
  For:     Ann (3) and Dill (4)
  Against: Bo (6)
Passed, by 7 votes to 6.

--- Standings ---
  round   1  in all
  Ann    29      29
  Dill   10      10
  Bo      0       0
> Press Enter for the next round, or type quit.
Today's water has been shared.
> Press Enter for the next round, or type quit.

=== Round 2 of 3 ===
        votes  water
  Dill      3     39  ##~~~~~~~~~~~~~ <- now
  Bo        4     30  ####..........
  Ann       6     20  ######.......

It takes 7 of the 13 votes in reach to pass.
Dill proposes: Dill 29, Bo 10, Ann 0.
> Bo, do you accept? Type yes or no.
There's nothing to take back.
> Bo, do you accept? Type yes or no.

--- Review of round 1 ---
Working backward, each proposer's best shares are:
  If it reaches  water  Ann  Dill  Bo
  Bo                20    -     -  20
  Dill              30    -     9  21
  Ann               39   29    10   0

Ann needed 4 votes from below.
        votes  by waiting  price  offered  cheapest deal
  Dill      4           9     10       10             10
  Bo        6          21     22        0              0
No majority was cheaper.
Bo's vote couldn't change the result.

--- Standings ---
  round   1  in all
  Ann    29      29
  Dill   10      10
  Bo      0       0

The match is unfinished, so nobody wins.
