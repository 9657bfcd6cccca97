SHARING THE VANISHING WATERFALL

Type rules for the details, hint for help with the reasoning, or quit.

=== Round 1 of 3 ===
        votes  water
  Ann       3     39  ##~~~~~~~~~~~~~ <- now
  Dill      4     30  ####..........
  Bo        6     20  ######.......

It takes 7 of the 13 votes in reach to pass.
> Ann, share out 39 measures, as in "bo 5". You keep the rest.

Ann proposes: Ann 29, Dill 10, Bo 0.
> Bo, do you accept? Type yes or no.
  For:     Ann (3) and Dill (4)
  Against: Bo (6)
Passed, by 7 votes to 6.

--- Standings ---
  round   1  in all
  Ann    29      29
  Dill   10      10
  Bo      0       0
> Press Enter for the next round, or type quit.

=== Round 2 of 3 ===
        votes  water
  Dill      3     39  ##~~~~~~~~~~~~~ <- now
  Bo        4     30  ####..........
  Ann       6     20  ######.......

It takes 7 of the 13 votes in reach to pass.
Dill proposes: Dill 29, Bo 10, Ann 0.
> Bo, do you accept? Type yes or no.
> Ann, do you accept? Type yes or no.
  For:     Dill (3) and Bo (4)
  Against: Ann (6)
Passed, by 7 votes to 6.

--- Standings ---
  round   1   2  in all
  Dill   10  29      39
  Ann    29   0      29
  Bo      0  10      10
> Press Enter for the next round, or type quit.

=== Round 3 of 3 ===
        votes  water
  Bo        3     39  ##~~~~~~~~~~~~~ <- now
  Ann       4     30  ####..........
  Dill      6     20  ######.......

It takes 7 of the 13 votes in reach to pass.
> Bo, share out 39 measures, as in "dill 5". You keep the rest.

Bo proposes: Bo 29, Ann 10, Dill 0.
> Ann, do you accept? Type yes or no.
  For:     Bo (3) and Ann (4)
  Against: Dill (6)
Passed, by 7 votes to 6.

--- Review of round 1 ---
Working backward, each proposer's best shares are:
  If it reaches  water  Ann  Dill  Bo
  Bo                20    -     -  20
  Dill              30    -     9  21
  Ann               39   29    10   0

Ann needed 4 votes from below.
        votes  by waiting  price  offered  cheapest deal
  Dill      4           9     10       10             10
  Bo        6          21     22        0              0
No majority was cheaper.
Bo's vote couldn't change the result.

--- Review of round 2 ---
Working backward, each proposer's best shares are:
  If it reaches  water  Dill  Bo  Ann
  Ann               20     -   -   20
  Bo                30     -   9   21
  Dill              39    29  10    0

Dill needed 4 votes from below.
       votes  by waiting  price  offered  cheapest deal
  Bo       4           9     10       10             10
  Ann      6          21     22        0              0
No majority was cheaper.
Bo was right to accept 10, since waiting was worth 9.
Ann's vote couldn't change the result.

--- Review of round 3 ---
Working backward, each proposer's best shares are:
  If it reaches  water  Bo  Ann  Dill
  Dill              20   -    -    20
  Ann               30   -    9    21
  Bo                39  29   10     0

Bo needed 4 votes from below.
        votes  by waiting  price  offered  cheapest deal
  Ann       4           9     10       10             10
  Dill      6          21     22        0              0
No majority was cheaper.
Ann was right to accept 10, since waiting was worth 9.

--- Standings ---
  round   1   2   3  in all
  Ann    29   0  10      39
  Dill   10  29   0      39
  Bo      0  10  29      39

Ann, Dill and Bo tie, with 39 measures each.
