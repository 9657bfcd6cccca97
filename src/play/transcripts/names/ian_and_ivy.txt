SHARING THE VANISHING WATERFALL

Type rules for the details, hint for help with the reasoning, or quit.

=== Round 1 of 3 ===
       votes  water
  Ann      3     39  ##~~~~~~~~~~~~~ <- now
  Ian      4     30  ####..........
  Ivy      6     20  ######.......

It takes 7 of the 13 votes in reach to pass.
> Ann, share out 39 measures, as in "ivy 5". You keep the rest.
Type me for your own share, or more of a gardener's name.
> Ann, share out 39 measures, as in "ivy 5". You keep the rest.

Ann proposes: Ann 29, Ian 10, Ivy 0.
  For:     Ann (3) and Ian (4)
  Against: Ivy (6)
Passed, by 7 votes to 6.

--- Standings ---
  round   1  in all
  Ann    29      29
  Ian    10      10
  Ivy     0       0
> Press Enter for the next round, or type quit.
Today's water has been shared.
> Press Enter for the next round, or type quit.

=== Round 2 of 3 ===
       votes  water
  Ian      3     39  ##~~~~~~~~~~~~~ <- now
  Ivy      4     30  ####..........
  Ann      6     20  ######.......

It takes 7 of the 13 votes in reach to pass.
Ian proposes: Ian 29, Ivy 10, Ann 0.
> Ann, do you accept? Type yes or no.
       votes  water
  Ian      3     39  ##~~~~~~~~~~~~~ <- now
  Ivy      4     30  ####..........
  Ann      6     20  ######.......

It takes 7 of the 13 votes in reach to pass.
Ian proposes: Ian 29, Ivy 10, Ann 0.
> Ann, do you accept? Type yes or no.
Working backward, each proposer's best shares are:
  If it reaches  water  Ian  Ivy  Ann
  Ann               20    -    -   20
Carry on from there, or type hint for the next step.
> Ann, do you accept? Type yes or no.
There's nothing to take back.
> Ann, do you accept? Type yes or no.
That isn't a vote. If you're stuck, type rules.
> Ann, do you accept? Type yes or no.
  For:     Ian (3) and Ivy (4)
  Against: Ann (6)
Passed, by 7 votes to 6.

--- Standings ---
  round   1   2  in all
  Ian    10  29      39
  Ann    29   0      29
  Ivy     0  10      10
> Press Enter for the next round, or type quit.

--- Review of round 1 ---
Working backward, each proposer's best shares are:
  If it reaches  water  Ann  Ian  Ivy
  Ivy               20    -    -   20
  Ian               30    -    9   21
  Ann               39   29   10    0

Ann needed 4 votes from below.
       votes  by waiting  price  offered  cheapest deal
  Ian      4           9     10       10             10
  Ivy      6          21     22        0              0
No majority was cheaper.

--- Review of round 2 ---
Working backward, each proposer's best shares are:
  If it reaches  water  Ian  Ivy  Ann
  Ann               20    -    -   20
  Ivy               30    -    9   21
  Ian               39   29   10    0

Ian needed 4 votes from below.
       votes  by waiting  price  offered  cheapest deal
  Ivy      4           9     10       10             10
  Ann      6          21     22        0              0
No majority was cheaper.
Ann's vote couldn't change the result.

--- Standings ---
  round   1   2  in all
  Ian    10  29      39
  Ann    29   0      29
  Ivy     0  10      10

The match is unfinished, so nobody wins.
