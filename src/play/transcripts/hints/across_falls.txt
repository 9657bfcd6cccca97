SHARING THE VANISHING WATERFALL

The gardener at the water proposes how to share it. If most of the votes in
reach agree, it's shared. If not, it falls a ledge and shrinks, and the
proposer is left above with nothing. The others only vote for more than
they'd get by waiting. You have a week to win all the water you can.

Type rules for the details, hint for help with the reasoning, or quit.

=== Thursday ===
         votes  water
  Aster      1     33  ##~~~~~~~~~~~ <- now
  Dill       6     26  ####.........
  You        2     18  ######......
  Elder      5      9  ########...

It takes 8 of the 14 votes in reach to pass.
Aster proposes: Aster 26, Dill 0, you 6, Elder 1.
> Do you accept? Type yes or no.
Working backward, each proposer's best shares are:
  If it reaches  water  Aster  Dill  You  Elder
  Elder              9      -     -    -      9
Carry on from there, or type hint for the next step.
> Do you accept? Type yes or no.
  For:     Aster (1) and Elder (5)
  Against: Dill (6) and you (2)
Rejected, with 6 votes to 8. Aster stays above, out of reach.
The water falls to Dill's ledge, and shrinks to 26 measures.

         votes  water
  Aster      -      -  ## left above
  Dill       6     26  ####~~~~~~~~~ <- now
  You        2     18  ######......
  Elder      5      9  ########...

It takes 7 of the 13 votes in reach to pass.
Dill proposes: Dill 17, you 9, Elder 0.
> Do you accept? Type yes or no.
  For:     Dill (6)
  Against: you (2) and Elder (5)
Rejected, with 6 votes to 7. Dill stays above, out of reach.
The water falls to your ledge, and shrinks to 18 measures.

         votes  water
  Aster      -      -  ## left above
  Dill       -      -  #### left above
  You        2     18  ######~~~~~~ <- now
  Elder      5      9  ########...

It takes 4 of the 7 votes in reach to pass.
> Share out 18 measures, as in "elder 5". You keep the rest.
Working backward, each proposer's best shares are:
  If it reaches  water  You  Elder
  Elder              9    -      9
The bottom row is what each expects from waiting. A vote costs 1 more.
> Share out 18 measures, as in "elder 5". You keep the rest.

You propose: you 18, Elder 0.
  For:     you (2)
  Against: Elder (5)
Rejected, with 2 votes to 5. You stay above, out of reach.
The water falls to Elder's ledge, and shrinks to 9 measures.

Elder takes all that's left.

--- Review ---
Working backward, each proposer's best shares are:
  If it reaches  water  Aster  Dill  You  Elder
  Elder              9      -     -    -      9
  You               18      -     -    8     10
  Dill              26      -    17    9      0
  Aster             33     22     0   10      1

Aster needed 7 votes from below.
         votes  by waiting  price  offered  cheapest deal
  Dill       6          17     18        0              0
  You        2           9     10        6             10
  Elder      5           0      1        1              1
6 was too little for you, at a price of 10.
At these prices, the cheapest majority was with you and Elder.
It costs 11, and leaves Aster 22.
You were right to refuse 6, since waiting was worth 9.

Dill needed 1 vote from below.
         votes  by waiting  price  offered  cheapest deal
  You        2           8      9        9              9
  Elder      5          10     11        0              0
No majority was cheaper.
It was a mistake to refuse 9, since waiting was worth 8.

You needed 2 votes from below.
         votes  by waiting  price  offered  cheapest deal
  Elder      5           9     10        0             10
Elder could have been won over for 10, but got no offer.
At these prices, the cheapest majority was with Elder.
It costs 10, and leaves you 8.

You carry home 0 measures. The best play wins 9.
> Press Enter for the next day, or type quit.
Today's water has been shared.
> Press Enter for the next day, or type quit.

=== Your garden ===
            won  best  hints
  Thursday    0     9      1  .
  In all      0     9      1

Your garden is dust.
To play these cliffs again, start with --seed 7.
