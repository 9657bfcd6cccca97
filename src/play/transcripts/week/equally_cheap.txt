SHARING THE VANISHING WATERFALL

The gardener at the water proposes how to share it. If most of the votes in
reach agree, it's shared. If not, it falls a ledge and shrinks, and the
proposer is left above with nothing. The others only vote for more than
they'd get by waiting. You have a week to win all the water you can.

Type rules for the details, hint for help with the reasoning, or quit.

=== Monday ===
         votes  water
  You        6     36  ##~~~~~~~~~~~~ <- now
  Briar      4     24  ####........
  Elder      4     11  ######....

It takes 8 of the 14 votes in reach to pass.
> Share out 36 measures, as in "elder 5". You keep the rest.

You propose: you 22, Briar 0, Elder 14.
  For:     you (6) and Elder (4)
  Against: Briar (4)
Passed, by 10 votes to 4.

--- Review ---
Working backward, each proposer's best shares are:
  If it reaches  water  You  Briar  Elder
  Elder             11    -      -     11
  Briar             24    -     12     12
  You               36   23     13      0

You needed 2 votes from below.
         votes  by waiting  price  offered  cheapest deal
  Briar      4          12     13        0              0
  Elder      4          12     13       14             13
Elder could have been won over for 13, which is 1 less.
At these prices, the cheapest majority was with Elder.
It costs 13, and leaves you 23.

You carry home 22 measures. The best play wins 23.
> Press Enter for the next day, or type quit.

=== Your garden ===
          won  best  hints
  Monday   22    23      0  --<-o
  In all   22    23      0

Your garden is in bud.
To play these cliffs again, start with --seed 10.
