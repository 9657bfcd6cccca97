SHARING THE VANISHING WATERFALL

Type rules for the details, hint for help with the reasoning, or quit.

=== Round 1 of 4 ===
       votes  water
  Ann      3     50  ##~~~~~~~~~~~~~~~~~ <- now
  Bo       2     40  ####..............
  Cy       2     30  ######..........
  Dee      2     20  ########.......

It takes 5 of the 9 votes in reach to pass.
> Ann, share out 50 measures, as in "dee 5". You keep the rest.

Ann proposes: Ann 30, Bo 10, Cy 10, Dee 0.
> Bo, do you accept? Type yes or no.
> Cy, do you accept? Type yes or no.
> Dee, do you accept? Type yes or no.
Cy's vote is taken back.
> Cy, do you accept? Type yes or no.
> Dee, do you accept? Type yes or no.
  For:     Ann (3), Cy (2) and Dee (2)
  Against: Bo (2)
Passed, by 7 votes to 2.

--- Standings ---
  round   1  in all
  Ann    30      30
  Bo     10      10
  Cy     10      10
  Dee     0       0
> Press Enter for the next round, or type quit.

--- Review of round 1 ---
Working backward, each proposer's best shares are:
  If it reaches  water  Ann  Bo  Cy  Dee
  Dee               20    -   -   -   20
  Cy                30    -   -   9   21
  Bo                40    -  30  10    0
  Ann               50   49   0   0    1

Ann needed 2 votes from below.
       votes  by waiting  price  offered  cheapest deal
  Bo       2          30     31       10              0
  Cy       2          10     11       10              0
  Dee      2           0      1        0              1
At these prices, the cheapest majority was with Dee.
It costs 1, and leaves Ann 49.
Bo's vote couldn't change the result.
Cy's vote couldn't change the result.
Dee's vote couldn't change the result.

--- Standings ---
  round   1  in all
  Ann    30      30
  Bo     10      10
  Cy     10      10
  Dee     0       0

The match is unfinished, so nobody wins.
