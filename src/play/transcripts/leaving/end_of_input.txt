SHARING THE VANISHING WATERFALL

Type rules for the details, hint for help with the reasoning, or quit.

=== Round 1 of 2 ===
       votes  water
  Ann    100    100  ##~~~~~~~~~~~~~~~~~~~~~~~~~~~~~~~~~~ <- now
  Bo       1      1  ####.

It takes 51 of the 101 votes in reach to pass.
> Ann, share out 100 measures, as in "bo 5". You keep the rest.

Ann proposes: Ann 70, Bo 30.
> Bo, do you accept? Type yes or no.
  For:     Ann (100)
  Against: Bo (1)
Passed, by 100 votes to 1.

--- Standings ---
  round   1  in all
  Ann    70      70
  Bo     30      30
> Press Enter for the next round, or type quit.

=== Round 2 of 2 ===
       votes  water
  Bo     100    100  ##~~~~~~~~~~~~~~~~~~~~~~~~~~~~~~~~~~ <- now
  Ann      1      1  ####.

It takes 51 of the 101 votes in reach to pass.
> Bo, share out 100 measures, as in "ann 5". You keep the rest.

Bo proposes: Bo 100, Ann 0.
> Ann, do you accept? Type yes or no.

--- Review of round 1 ---
Working backward, each proposer's best shares are:
  If it reaches  water  Ann  Bo
  Bo                 1    -   1
  Ann              100  100   0

Ann needed no votes from below.
      votes  by waiting  price  offered  cheapest deal
  Bo      1           1      2       30              0
Ann could have kept all 100.
Bo's vote couldn't change the result.

--- Standings ---
  round   1  in all
  Ann    70      70
  Bo     30      30

The match is unfinished, so nobody wins.
