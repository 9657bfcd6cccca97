SHARING THE VANISHING WATERFALL

The gardener at the water proposes how to share it. If most of the votes in
reach agree, it's shared. If not, it falls a ledge and shrinks, and the
proposer is left above with nothing. The others only vote for more than
they'd get by waiting. You have a week to win all the water you can.

Type rules for the details, hint for help with the reasoning, or quit.

=== Monday ===
         votes  water
  You        3     39  ##~~~~~~~~~~~~~ <- now
  Dill       4     30  ####..........
  Elder      6     20  ######.......

It takes 7 of the 13 votes in reach to pass.
> Share out 39 measures, as in "elder 5". You keep the rest.
There are only 39 measures to share.
> Share out 39 measures, as in "elder 5". You keep the rest.
Fern isn't in reach of this water.
> Share out 39 measures, as in "elder 5". You keep the rest.

You propose: you 29, Dill 10, Elder 0.
  For:     you (3) and Dill (4)
  Against: Elder (6)
Passed, by 7 votes to 6.

--- Review ---
Working backward, each proposer's best shares are:
  If it reaches  water  You  Dill  Elder
  Elder             20    -     -     20
  Dill              30    -     9     21
  You               39   29    10      0

You needed 4 votes from below.
         votes  by waiting  price  offered  cheapest deal
  Dill       4           9     10       10             10
  Elder      6          21     22        0              0
No majority was cheaper.

You carry home 29 measures. No play could win more.
> Press Enter for the next day, or type quit.

=== Your garden ===
          won  best  hints
  Monday   29    29      0  --<-<@
  In all   29    29      0

Your garden is in full bloom.
To play these cliffs again, start with --seed 7.
