SHARING THE VANISHING WATERFALL

Type rules for the details, hint for help with the reasoning, or quit.

=== Round 1 of 4 ===
          votes  water
  Pat         2     50  ##~~~~~~~~~~~~~~~~~ <- now
  Aster       3     41  ####..............
  Briar       1     30  ######..........
  Clover      4     18  ########......

It takes 6 of the 10 votes in reach to pass.
> Pat, share out 50 measures, as in "clover 5". You keep the rest.

Pat proposes: Pat 43, Aster 5, Briar 2, Clover 0.
  For:     Pat (2) and Briar (1)
  Against: Aster (3) and Clover (4)
Rejected, with 3 votes to 7. Pat stays above, out of reach.
The water falls to Aster's ledge, and shrinks to 41 measures.

Aster proposes: Aster 21, Briar 0, Clover 20.
  For:     Aster (3) and Clover (4)
  Against: Briar (1)
Passed, by 7 votes to 1.

--- Standings ---
  round    1  in all
  Aster   21      21
  Clover  20      20
  Pat      0       0
  Briar    0       0
> Press Enter for the next round, or type quit.

=== Round 2 of 4 ===
          votes  water
  Aster       2     50  ##~~~~~~~~~~~~~~~~~ <- now
  Briar       3     41  ####..............
  Clover      1     30  ######..........
  Pat         4     18  ########......

It takes 6 of the 10 votes in reach to pass.
Aster proposes: Aster 29, Briar 0, Clover 0, Pat 21.
> Pat, do you accept? Type yes or no.
  For:     Aster (2) and Pat (4)
  Against: Briar (3) and Clover (1)
Passed, by 6 votes to 4.

--- Standings ---
  round    1   2  in all
  Aster   21  29      50
  Pat      0  21      21
  Clover  20   0      20
  Briar    0   0       0
> Press Enter for the next round, or type quit.

=== Round 3 of 4 ===
          votes  water
  Briar       2     50  ##~~~~~~~~~~~~~~~~~ <- now
  Clover      3     41  ####..............
  Pat         1     30  ######..........
  Aster       4     18  ########......

It takes 6 of the 10 votes in reach to pass.
Briar proposes: Briar 29, Clover 0, Pat 0, Aster 21.
> Pat, do you accept? Type yes or no.
  For:     Briar (2) and Aster (4)
  Against: Clover (3) and Pat (1)
Passed, by 6 votes to 4.

--- Standings ---
  round    1   2   3  in all
  Aster   21  29  21      71
  Briar    0   0  29      29
  Pat      0  21   0      21
  Clover  20   0   0      20
> Press Enter for the next round, or type quit.

=== Round 4 of 4 ===
          votes  water
  Clover      2     50  ##~~~~~~~~~~~~~~~~~ <- now
  Pat         3     41  ####..............
  Aster       1     30  ######..........
  Briar       4     18  ########......

It takes 6 of the 10 votes in reach to pass.
Clover proposes: Clover 29, Pat 0, Aster 0, Briar 21.
> Pat, do you accept? Type yes or no.
  For:     Clover (2) and Briar (4)
  Against: Pat (3) and Aster (1)
Passed, by 6 votes to 4.

--- Review of round 1 ---
Working backward, each proposer's best shares are:
  If it reaches  water  Pat  Aster  Briar  Clover
  Clover            18    -      -      -      18
  Briar             30    -      -     11      19
  Aster             41    -     21      0      20
  Pat               50   29      0      0      21

Pat needed 4 votes from below.
          votes  by waiting  price  offered  cheapest deal
  Aster       3          21     22        5              0
  Briar       1           0      1        2              0
  Clover      4          20     21        0             21
5 was too little for Aster, at a price of 22.
Briar could have been won over for 1, which is 1 less.
Paying Briar 2 was no part of the cheapest deal.
Clover could have been won over for 21, but got no offer.
At these prices, the cheapest majority was with Clover.
It costs 21, and leaves Pat 29.

--- Review of round 2 ---
Working backward, each proposer's best shares are:
  If it reaches  water  Aster  Briar  Clover  Pat
  Pat               18      -      -       -   18
  Clover            30      -      -      11   19
  Briar             41      -     21       0   20
  Aster             50     29      0       0   21

Aster needed 4 votes from below.
          votes  by waiting  price  offered  cheapest deal
  Briar       3          21     22        0              0
  Clover      1           0      1        0              0
  Pat         4          20     21       21             21
No majority was cheaper.
Pat was right to accept 21, since waiting was worth 20.

--- Review of round 3 ---
Working backward, each proposer's best shares are:
  If it reaches  water  Briar  Clover  Pat  Aster
  Aster             18      -       -    -     18
  Pat               30      -       -   11     19
  Clover            41      -      21    0     20
  Briar             50     29       0    0     21

Briar needed 4 votes from below.
          votes  by waiting  price  offered  cheapest deal
  Clover      3          21     22        0              0
  Pat         1           0      1        0              0
  Aster       4          20     21       21             21
No majority was cheaper.
Pat's vote couldn't change the result.

--- Review of round 4 ---
Working backward, each proposer's best shares are:
  If it reaches  water  Clover  Pat  Aster  Briar
  Briar             18       -    -      -     18
  Aster             30       -    -     11     19
  Pat               41       -   21      0     20
  Clover            50      29    0      0     21

Clover needed 4 votes from below.
         votes  by waiting  price  offered  cheapest deal
  Pat        3          21     22        0              0
  Aster      1           0      1        0              0
  Briar      4          20     21       21             21
No majority was cheaper.
Pat's vote couldn't change the result.

--- Standings ---
  round    1   2   3   4  in all
  Aster   21  29  21   0      71
  Briar    0   0  29  21      50
  Clover  20   0   0  29      49
  Pat      0  21   0   0      21

Aster wins, with 71 measures.
