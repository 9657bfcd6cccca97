SHARING THE VANISHING WATERFALL

The gardener at the water proposes how to share it. If most of the votes in
reach agree, it's shared. If not, it falls a ledge and shrinks, and the
proposer is left above with nothing. The others only vote for more than
they'd get by waiting. You have a week to win all the water you can.

Type rules for the details, hint for help with the reasoning, or quit.

=== Monday ===
         votes  water
  You        3     39  ##~~~~~~~~~~~~~ <- now
  Dill       4     30  ####..........
  Elder      6     20  ######.......

It takes 7 of the 13 votes in reach to pass.
> Share out 39 measures, as in "elder 5". You keep the rest.

You propose: you 29, Dill 10, Elder 0.
  For:     you (3) and Dill (4)
  Against: Elder (6)
Passed, by 7 votes to 6.

--- Review ---
Working backward, each proposer's best shares are:
  If it reaches  water  You  Dill  Elder
  Elder             20    -     -     20
  Dill              30    -     9     21
  You               39   29    10      0

You needed 4 votes from below.
         votes  by waiting  price  offered  cheapest deal
  Dill       4           9     10       10             10
  Elder      6          21     22        0              0
No majority was cheaper.

You carry home 29 measures. No play could win more.
> Press Enter for the next day, or type quit.
The gardener on the water's ledge proposes shares, in whole measures that add
up to all of the water. They and everyone below them vote. It takes more than
half of those votes to pass. Otherwise the water falls one ledge and shrinks,
and the proposer is left above, with no vote and no share.

The other gardeners reason backward. The last would take all that's left. So
the one above knows its price, buys the cheapest majority and keeps the rest,
and so on up the cliff. Between equally cheap majorities, a proposer favors
the nearer gardener. A gardener accepts more than it expects from waiting, and
refuses the same or less, so even one who expects nothing costs 1 measure.
On the top ledge a gardener only guesses at your price. It may be wrong.

  aster 5 fern 3   give these shares and keep the rest (a5 f3 works too)
  22 5 0 3         give every share, from yours down
  keep             propose to keep it all
  yes, no          vote on someone else's shares
  hint             see one more step of the backward reasoning
  cliff            see the cliff again
  quit             stop playing
> Press Enter for the next day, or type quit.

=== Tuesday ===
          votes  water
  Clover      5     36  ##~~~~~~~~~~~~ <- now
  You         4     26  ####.........
  Dill        6     15  ######.....

It takes 8 of the 15 votes in reach to pass.
Clover proposes: Clover 29, you 7, Dill 0.
> Do you accept? Type yes or no.
          votes  water
  Clover      5     36  ##~~~~~~~~~~~~ <- now
  You         4     26  ####.........
  Dill        6     15  ######.....

It takes 8 of the 15 votes in reach to pass.
Clover proposes: Clover 29, you 7, Dill 0.
> Do you accept? Type yes or no.
Working backward, each proposer's best shares are:
  If it reaches  water  Clover  You  Dill
  Dill              15       -    -    15
Carry on from there, or type hint for the next step.
> Do you accept? Type yes or no.
The gardener on the water's ledge proposes shares, in whole measures that add
up to all of the water. They and everyone below them vote. It takes more than
half of those votes to pass. Otherwise the water falls one ledge and shrinks,
and the proposer is left above, with no vote and no share.

The other gardeners reason backward. The last would take all that's left. So
the one above knows its price, buys the cheapest majority and keeps the rest,
and so on up the cliff. Between equally cheap majorities, a proposer favors
the nearer gardener. A gardener accepts more than it expects from waiting, and
refuses the same or less, so even one who expects nothing costs 1 measure.
On the top ledge a gardener only guesses at your price. It may be wrong.

  aster 5 fern 3   give these shares and keep the rest (a5 f3 works too)
  22 5 0 3         give every share, from yours down
  keep             propose to keep it all
  yes, no          vote on someone else's shares
  hint             see one more step of the backward reasoning
  cliff            see the cliff again
  quit             stop playing
> Do you accept? Type yes or no.
That isn't a vote. If you're stuck, type rules.
> Do you accept? Type yes or no.

=== Your garden ===
          won  best  hints
  Monday   29    29      0  --<-<@
  In all   29    29      0

Your garden is in full bloom.
To play these cliffs again, start with --seed 7.
