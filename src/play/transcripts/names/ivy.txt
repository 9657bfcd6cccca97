SHARING THE VANISHING WATERFALL

Type rules for the details, hint for help with the reasoning, or quit.

=== Round 1 of 3 ===
       votes  water
  Ann      3     39  ##~~~~~~~~~~~~~ <- now
  Ivy      4     30  ####..........
  Bo       6     20  ######.......

It takes 7 of the 13 votes in reach to pass.
> Ann, share out 39 measures, as in "bo 5". You keep the rest.
Type me for your own share, or more of a gardener's name.
> Ann, share out 39 measures, as in "bo 5". You keep the rest.
Type me for your own share, or more of a gardener's name.
> Ann, share out 39 measures, as in "bo 5". You keep the rest.

Ann proposes: Ann 29, Ivy 0, Bo 10.
> Bo, do you accept? Type yes or no.
Ann's proposal is taken back.
> Ann, share out 39 measures, as in "bo 5". You keep the rest.

Ann proposes: Ann 29, Ivy 10, Bo 0.
> Bo, do you accept? Type yes or no.
  For:     Ann (3) and Ivy (4)
  Against: Bo (6)
Passed, by 7 votes to 6.

--- Standings ---
  round   1  in all
  Ann    29      29
  Ivy    10      10
  Bo      0       0
> Press Enter for the next round, or type quit.

--- Review of round 1 ---
Working backward, each proposer's best shares are:
  If it reaches  water  Ann  Ivy  Bo
  Bo                20    -    -  20
  Ivy               30    -    9  21
  Ann               39   29   10   0

Ann needed 4 votes from below.
       votes  by waiting  price  offered  cheapest deal
  Ivy      4           9     10       10             10
  Bo       6          21     22        0              0
No majority was cheaper.
Bo's vote couldn't change the result.

--- Standings ---
  round   1  in all
  Ann    29      29
  Ivy    10      10
  Bo      0       0

The match is unfinished, so nobody wins.
