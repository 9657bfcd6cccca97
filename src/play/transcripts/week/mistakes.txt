SHARING THE VANISHING WATERFALL

The gardener at the water proposes how to share it. If most of the votes in
reach agree, it's shared. If not, it falls a ledge and shrinks, and the
proposer is left above with nothing. The others only vote for more than
they'd get by waiting. You have a week to win all the water you can.

Type rules for the details, hint for help with the reasoning, or quit.

=== Monday ===
         votes  water
  You        3     39  ##~~~~~~~~~~~~~ <- now
  Dill       4     30  ####..........
  Elder      6     20  ######.......

It takes 7 of the 13 votes in reach to pass.
> Share out 39 measures, as in "elder 5". You keep the rest.
Shares are whole measures, such as 0, 1 or 12.
> Share out 39 measures, as in "elder 5". You keep the rest.
That adds up to 99, but there are 39 measures to share.
> Share out 39 measures, as in "elder 5". You keep the rest.
There are only 39 measures to share.
> Share out 39 measures, as in "elder 5". You keep the rest.
That gives two shares to one gardener: Dill.
> Share out 39 measures, as in "elder 5". You keep the rest.
Without names, give 3 numbers: yours, and then one for each ledge below.
> Share out 39 measures, as in "elder 5". You keep the rest.
That adds up to 40, but there are 39 measures to share.
> Share out 39 measures, as in "elder 5". You keep the rest.
That adds up to 38, but there are 39 measures to share.
> Share out 39 measures, as in "elder 5". You keep the rest.
To play these cliffs again, start with --seed 7.
