SHARING THE VANISHING WATERFALL

Type rules for the details, hint for help with the reasoning, or quit.

=== Round 1 of 3 ===
         votes  water
  Ann        3     39  ##~~~~~~~~~~~~~ <- now
  Quinn      4     30  ####..........
  Bo         6     20  ######.......

It takes 7 of the 13 votes in reach to pass.
> Ann, share out 39 measures, as in "bo 5". You keep the rest.
I can't read that as shares. Give each name a number, or type rules.
> Ann, share out 39 measures, as in "bo 5". You keep the rest.

Ann proposes: Ann 29, Quinn 10, Bo 0.
> Bo, do you accept? Type yes or no.
That isn't a vote. If you're stuck, type rules.
> Bo, do you accept? Type yes or no.
  For:     Ann (3) and Quinn (4)
  Against: Bo (6)
Passed, by 7 votes to 6.

--- Standings ---
  round   1  in all
  Ann    29      29
  Quinn  10      10
  Bo      0       0
> Press Enter for the next round, or type quit.

--- Review of round 1 ---
Working backward, each proposer's best shares are:
  If it reaches  water  Ann  Quinn  Bo
  Bo                20    -      -  20
  Quinn             30    -      9  21
  Ann               39   29     10   0

Ann needed 4 votes from below.
         votes  by waiting  price  offered  cheapest deal
  Quinn      4           9     10       10             10
  Bo         6          21     22        0              0
No majority was cheaper.
Bo's vote couldn't change the result.

--- Standings ---
  round   1  in all
  Ann    29      29
  Quinn  10      10
  Bo      0       0

The match is unfinished, so nobody wins.
