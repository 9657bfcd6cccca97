SHARING THE VANISHING WATERFALL

Type rules for the details, hint for help with the reasoning, or quit.

=== Round 1 of 3 ===
          votes  water
  Keeper      3     39  ##~~~~~~~~~~~~~ <- now
  Ann         4     30  ####..........
  Bo          6     20  ######.......

It takes 7 of the 13 votes in reach to pass.
> Keeper, share out 39 measures, as in "bo 5". You keep the rest.
Type me for your own share, or more of a gardener's name.
> Keeper, share out 39 measures, as in "bo 5". You keep the rest.

Keeper proposes: Keeper 29, Ann 0, Bo 10.
> Ann, do you accept? Type yes or no.
Keeper's proposal is taken back.
> Keeper, share out 39 measures, as in "bo 5". You keep the rest.

Keeper proposes: Keeper 39, Ann 0, Bo 0.
> Ann, do you accept? Type yes or no.
  For:     Keeper (3)
  Against: Ann (4) and Bo (6)
Rejected, with 3 votes to 10. Keeper stays above, out of reach.
The water falls to Ann's ledge, and shrinks to 30 measures.

          votes  water
  Keeper      -      -  ## left above
  Ann         4     30  ####~~~~~~~~~~ <- now
  Bo          6     20  ######.......

It takes 6 of the 10 votes in reach to pass.
> Ann, share out 30 measures, as in "bo 5". You keep the rest.
Type me for your own share, or more of a gardener's name.
> Ann, share out 30 measures, as in "bo 5". You keep the rest.

Ann proposes: Ann 9, Bo 21.
  For:     Ann (4) and Bo (6)
  Against: nobody
Passed, by 10 votes to 0.

--- Standings ---
  round    1  in all
  Bo      21      21
  Ann      9       9
  Keeper   0       0
> Press Enter for the next round, or type quit.

--- Review of round 1 ---
Working backward, each proposer's best shares are:
  If it reaches  water  Keeper  Ann  Bo
  Bo                20       -    -  20
  Ann               30       -    9  21
  Keeper            39      29   10   0

Keeper needed 4 votes from below.
       votes  by waiting  price  offered  cheapest deal
  Ann      4           9     10        0             10
  Bo       6          21     22        0              0
At these prices, the cheapest majority was with Ann.
It costs 10, and leaves Keeper 29.
Ann was right to refuse 0, since waiting was worth 9.

Ann needed 2 votes from below.
      votes  by waiting  price  offered  cheapest deal
  Bo      6          20     21       21             21
No majority was cheaper.

--- Standings ---
  round    1  in all
  Bo      21      21
  Ann      9       9
  Keeper   0       0

The match is unfinished, so nobody wins.
