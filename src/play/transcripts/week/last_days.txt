SHARING THE VANISHING WATERFALL

The gardener at the water proposes how to share it. If most of the votes in
reach agree, it's shared. If not, it falls a ledge and shrinks, and the
proposer is left above with nothing. The others only vote for more than
they'd get by waiting. You have a week to win all the water you can.

Type rules for the details, hint for help with the reasoning, or quit.

=== Saturday ===
          votes  water
  Aster       3     54  ##~~~~~~~~~~~~~~~~~~ <- now
  You         2     42  ####..............
  Clover      2     29  ######..........
  Dill        5     21  ########.......
  Fern        1     14  ##########.....

It takes 7 of the 13 votes in reach to pass.
Aster proposes: Aster 36, you 17, Clover 1, Dill 0, Fern 0.
> Do you accept? Type yes or no.
  For:     Aster (3) and Clover (2)
  Against: you (2), Dill (5) and Fern (1)
Rejected, with 5 votes to 8. Aster stays above, out of reach.
The water falls to your ledge, and shrinks to 42 measures.

          votes  water
  Aster       -      -  ## left above
  You         2     42  ####~~~~~~~~~~~~~~ <- now
  Clover      2     29  ######..........
  Dill        5     21  ########.......
  Fern        1     14  ##########.....

It takes 6 of the 10 votes in reach to pass.
> Share out 42 measures, as in "fern 5". You keep the rest.

You propose: you 19, Clover 0, Dill 23, Fern 0.
  For:     you (2) and Dill (5)
  Against: Clover (2) and Fern (1)
Passed, by 7 votes to 3.

--- Review ---
Working backward, each proposer's best shares are:
  If it reaches  water  Aster  You  Clover  Dill  Fern
  Fern              14      -    -       -     -    14
  Dill              21      -    -       -    21     0
  Clover            29      -    -       7    22     0
  You               42      -   19       0    23     0
  Aster             54     33   20       1     0     0

Aster needed 4 votes from below.
          votes  by waiting  price  offered  cheapest deal
  You         2          19     20       17             20
  Clover      2           0      1        1              1
  Dill        5          23     24        0              0
  Fern        1           0      1        0              0
17 was too little for you, at a price of 20.
At these prices, the cheapest majority was with you and Clover.
It costs 21, and leaves Aster 33.
You were right to refuse 17, since waiting was worth 19.

You needed 4 votes from below.
          votes  by waiting  price  offered  cheapest deal
  Clover      2           7      8        0              0
  Dill        5          22     23       23             23
  Fern        1           0      1        0              0
No majority was cheaper.

You carry home 19 measures. No play could win more.
> Press Enter for the next day, or type quit.

=== Sunday ===
          votes  water
  You         3     65  ##~~~~~~~~~~~~~~~~~~~~~~ <- now
  Aster       5     56  ####...................
  Briar       2     43  ######...............
  Clover      1     34  ########............
  Dill        2     20  ##########.......
  Elder       6     12  ############....

It takes 10 of the 19 votes in reach to pass.
> Share out 65 measures, as in "elder 5". You keep the rest.

You propose: you 47, Aster 0, Briar 1, Clover 0, Dill 0, Elder 17.
  For:     you (3), Briar (2) and Elder (6)
  Against: Aster (5), Clover (1) and Dill (2)
Passed, by 11 votes to 8.

--- Review ---
Working backward, each proposer's best shares are:
  If it reaches  water  You  Aster  Briar  Clover  Dill  Elder
  Elder             12    -      -      -       -     -     12
  Dill              20    -      -      -       -     7     13
  Clover            34    -      -      -      20     0     14
  Briar             43    -      -     28       0     0     15
  Aster             56    -     40      0       0     0     16
  You               65   47      0      1       0     0     17

You needed 7 votes from below.
          votes  by waiting  price  offered  cheapest deal
  Aster       5          40     41        0              0
  Briar       2           0      1        1              1
  Clover      1           0      1        0              0
  Dill        2           0      1        0              0
  Elder       6          16     17       17             17
No majority was cheaper.

You carry home 47 measures. No play could win more.

=== Your garden ===
            won  best  hints
  Saturday   19    19      0  --<-<@
  Sunday     47    47      0  --<-<@
  In all     66    66      0

Your garden is in full bloom.
To play these cliffs again, start with --seed 7.
