SHARING THE VANISHING WATERFALL

Type rules for the details, hint for help with the reasoning, or quit.

=== Round 1 of 4 ===
       votes  water
  Ann      3     50  ##~~~~~~~~~~~~~~~~~ <- now
  Bo       2     40  ####..............
  Cy       2     30  ######..........
  Dee      2     20  ########.......

It takes 5 of the 9 votes in reach to pass.
> Ann, share out 50 measures, as in "dee 5". You keep the rest.

Ann proposes: Ann 50, Bo 0, Cy 0, Dee 0.
> Bo, do you accept? Type yes or no.
> Cy, do you accept? Type yes or no.
> Dee, do you accept? Type yes or no.
  For:     Ann (3)
  Against: Bo (2), Cy (2) and Dee (2)
Rejected, with 3 votes to 6. Ann stays above, out of reach.
The water falls to Bo's ledge, and shrinks to 40 measures.

       votes  water
  Ann      -      -  ## left above
  Bo       2     40  ####~~~~~~~~~~~~~~ <- now
  Cy       2     30  ######..........
  Dee      2     20  ########.......

It takes 4 of the 6 votes in reach to pass.
> Bo, share out 40 measures, as in "dee 5". You keep the rest.

Bo proposes: Bo 38, Cy 2, Dee 0.
> Cy, do you accept? Type yes or no.
> Dee, do you accept? Type yes or no.
Cy's vote is taken back.
> Cy, do you accept? Type yes or no.
Bo's proposal is taken back.
> Bo, share out 40 measures, as in "dee 5". You keep the rest.

Bo proposes: Bo 20, Cy 20, Dee 0.
> Cy, do you accept? Type yes or no.
> Dee, do you accept? Type yes or no.
  For:     Bo (2) and Cy (2)
  Against: Dee (2)
Passed, by 4 votes to 2.

--- Standings ---
  round   1  in all
  Bo     20      20
  Cy     20      20
  Ann     0       0
  Dee     0       0
> Press Enter for the next round, or type quit.

--- Review of round 1 ---
Working backward, each proposer's best shares are:
  If it reaches  water  Ann  Bo  Cy  Dee
  Dee               20    -   -   -   20
  Cy                30    -   -   9   21
  Bo                40    -  30  10    0
  Ann               50   49   0   0    1

Ann needed 2 votes from below.
       votes  by waiting  price  offered  cheapest deal
  Bo       2          30     31        0              0
  Cy       2          10     11        0              0
  Dee      2           0      1        0              1
At these prices, the cheapest majority was with Dee.
It costs 1, and leaves Ann 49.
Bo was right to refuse 0, since waiting was worth 30.
Cy was right to refuse 0, since waiting was worth 10.
Dee was free to refuse 0, since waiting was worth 0.

Bo needed 2 votes from below.
       votes  by waiting  price  offered  cheapest deal
  Cy       2           9     10       20             10
  Dee      2          21     22        0              0
At these prices, the cheapest majority was with Cy.
It costs 10, and leaves Bo 30.
Cy was right to accept 20, since waiting was worth 9.
Dee's vote couldn't change the result.

--- Standings ---
  round   1  in all
  Bo     20      20
  Cy     20      20
  Ann     0       0
  Dee     0       0

The match is unfinished, so nobody wins.
