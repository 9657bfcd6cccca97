SHARING THE VANISHING WATERFALL

Type rules for the details, hint for help with the reasoning, or quit.

=== Round 1 of 4 ===
        votes  water
  Ann       3     50  ##~~~~~~~~~~~~~~~~~ <- now
  I         2     40  ####..............
  Keep      2     30  ######..........
  Ivy       2     20  ########.......

It takes 5 of the 9 votes in reach to pass.
> Ann, share out 50 measures, as in "ivy 5". You keep the rest.

Ann proposes: Ann 39, I 5, Keep 6, Ivy 0.
> I, do you accept? Type yes or no.
  For:     Ann (3) and I (2)
  Against: Keep (2) and Ivy (2)
Passed, by 5 votes to 4.

--- Standings ---
  round   1  in all
  Ann    39      39
  Keep    6       6
  I       5       5
  Ivy     0       0
> Press Enter for the next round, or type quit.

--- Review of round 1 ---
Working backward, each proposer's best shares are:
  If it reaches  water  Ann   I  Keep  Ivy
  Ivy               20    -   -     -   20
  Keep              30    -   -     9   21
  I                 40    -  30    10    0
  Ann               50   49   0     0    1

Ann needed 2 votes from below.
        votes  by waiting  price  offered  cheapest deal
  I         2          30     31        5              0
  Keep      2          10     11        6              0
  Ivy       2           0      1        0              1
6 was too little for Keep, at a price of 11.
Ivy could have been won over for 1, but got no offer.
At these prices, the cheapest majority was with Ivy.
It costs 1, and leaves Ann 49.
It was a mistake for I to accept 5, since waiting was worth 30.

--- Standings ---
  round   1  in all
  Ann    39      39
  Keep    6       6
  I       5       5
  Ivy     0       0

The match is unfinished, so nobody wins.
