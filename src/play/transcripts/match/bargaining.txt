SHARING THE VANISHING WATERFALL

Type rules for the details, hint for help with the reasoning, or quit.

=== Round 1 of 3 ===
       votes  water
  Cy       2     40  ##~~~~~~~~~~~~~~ <- now
  Ann      2     30  ####..........
  Bo       3     12  ######....

It takes 4 of the 7 votes in reach to pass.
> Cy, share out 40 measures, as in "bo 5". You keep the rest.

Cy proposes: Cy 25, Ann 15, Bo 0.
> Ann, do you accept? Type yes or no.
> Bo, do you accept? Type yes or no.
  For:     Cy (2) and Ann (2)
  Against: Bo (3)
Passed, by 4 votes to 3.

--- Standings ---
  round   1  in all
  Cy     25      25
  Ann    15      15
  Bo      0       0
> Press Enter for the next round, or type quit.

=== Round 2 of 3 ===
       votes  water
  Ann      2     40  ##~~~~~~~~~~~~~~ <- now
  Bo       2     30  ####..........
  Cy       3     12  ######....

It takes 4 of the 7 votes in reach to pass.
> Ann, share out 40 measures, as in "cy 5". You keep the rest.

Ann proposes: Ann 19, Bo 20, Cy 1.
> Bo, do you accept? Type yes or no.
> Cy, do you accept? Type yes or no.
  For:     Ann (2)
  Against: Bo (2) and Cy (3)
Rejected, with 2 votes to 5. Ann stays above, out of reach.
The water falls to Bo's ledge, and shrinks to 30 measures.

       votes  water
  Ann      -      -  ## left above
  Bo       2     30  ####~~~~~~~~~~ <- now
  Cy       3     12  ######....

It takes 3 of the 5 votes in reach to pass.
> Bo, share out 30 measures, as in "cy 5". You keep the rest.

Bo proposes: Bo 30, Cy 0.
> Cy, do you accept? Type yes or no.
  For:     Bo (2)
  Against: Cy (3)
Rejected, with 2 votes to 3. Bo stays above, out of reach.
The water falls to Cy's ledge, and shrinks to 12 measures.

Cy takes all that's left.

--- Standings ---
  round   1   2  in all
  Cy     25  12      37
  Ann    15   0      15
  Bo      0   0       0
> Press Enter for the next round, or type quit.

=== Round 3 of 3 ===
       votes  water
  Bo       2     40  ##~~~~~~~~~~~~~~ <- now
  Cy       2     30  ####..........
  Ann      3     12  ######....

It takes 4 of the 7 votes in reach to pass.
> Bo, share out 40 measures, as in "ann 5". You keep the rest.

Bo proposes: Bo 23, Cy 17, Ann 0.
> Cy, do you accept? Type yes or no.
> Ann, do you accept? Type yes or no.
  For:     Bo (2) and Cy (2)
  Against: Ann (3)
Passed, by 4 votes to 3.

--- Review of round 1 ---
Working backward, each proposer's best shares are:
  If it reaches  water  Cy  Ann  Bo
  Bo                12   -    -  12
  Ann               30   -   17  13
  Cy                40  26    0  14

Cy needed 2 votes from below.
       votes  by waiting  price  offered  cheapest deal
  Ann      2          17     18       15              0
  Bo       3          13     14        0             14
At these prices, the cheapest majority was with Bo.
It costs 14, and leaves Cy 26.
It was a mistake for Ann to accept 15, since waiting was worth 17.
Bo's vote couldn't change the result.

--- Review of round 2 ---
Working backward, each proposer's best shares are:
  If it reaches  water  Ann  Bo  Cy
  Cy                12    -   -  12
  Bo                30    -  17  13
  Ann               40   26   0  14

Ann needed 2 votes from below.
      votes  by waiting  price  offered  cheapest deal
  Bo      2          17     18       20              0
  Cy      3          13     14        1             14
At these prices, the cheapest majority was with Cy.
It costs 14, and leaves Ann 26.
It was a mistake for Bo to refuse 20, since waiting was worth 17.
Cy was right to refuse 1, since waiting was worth 13.

Bo needed 1 vote from below.
      votes  by waiting  price  offered  cheapest deal
  Cy      3          12     13        0             13
At these prices, the cheapest majority was with Cy.
It costs 13, and leaves Bo 17.
Cy was right to refuse 0, since waiting was worth 12.

--- Review of round 3 ---
Working backward, each proposer's best shares are:
  If it reaches  water  Bo  Cy  Ann
  Ann               12   -   -   12
  Cy                30   -  17   13
  Bo                40  26   0   14

Bo needed 2 votes from below.
       votes  by waiting  price  offered  cheapest deal
  Cy       2          17     18       17              0
  Ann      3          13     14        0             14
At these prices, the cheapest majority was with Ann.
It costs 14, and leaves Bo 26.
Cy was free to accept 17, since waiting was worth 17.
Ann's vote couldn't change the result.

--- Standings ---
  round   1   2   3  in all
  Cy     25  12  17      54
  Bo      0   0  23      23
  Ann    15   0   0      15

Cy wins, with 54 measures.
