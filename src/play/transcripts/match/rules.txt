SHARING THE VANISHING WATERFALL

Type rules for the details, hint for help with the reasoning, or quit.

=== Round 1 of 2 ===
       votes  water
  Ann      1    100  ##~~~~~~~~~~~~~~~~~~~~~~~~~~~~~~~~~~ <- now
  Bo       2     94  ####................................

It takes 2 of the 3 votes in reach to pass.
> Ann, share out 100 measures, as in "bo 5". You keep the rest.
There are only 100 measures to share.
> Ann, share out 100 measures, as in "bo 5". You keep the rest.

Ann proposes: Ann 0, Bo 100.
> Bo, do you accept? Type yes or no.
  For:     Ann (1) and Bo (2)
  Against: nobody
Passed, by 3 votes to 0.

--- Standings ---
  round    1  in all
  Bo     100     100
  Ann      0       0
> Press Enter for the next round, or type quit.
A match has a round for each ledge. Votes and water belong to the ledges.
After each round everyone climbs one ledge, and the top gardener goes to the
bottom. The highest total wins. Reviews wait until the match ends.

The gardener on the water's ledge proposes shares, in whole measures that add
up to all of the water. They and everyone below them vote. It takes more than
half of those votes to pass. Otherwise the water falls one ledge and shrinks,
and the proposer is left above, with no vote and no share. People are asked in
turn, from the top down, and no vote is shown until all are cast.

Computers reason backward. The last gardener would take all that's left. So
the one above knows its price, buys the cheapest majority and keeps the rest,
and so on up the cliff. Between equally cheap majorities, a computer favors
the nearer gardener. It accepts more than it expects from waiting, and refuses
the same or less. It prices people in the same way, and never guesses.

  ann 5 bo 3       give these shares and keep the rest (a5 b3 works too,
                   if no other name starts that way)
  22 5 0 3         give every share, from yours down
  keep             propose to keep it all
  yes, no          vote on someone else's shares
  undo             take back the last proposal or vote that a person typed,
                   unless the votes on it have been shown
  hint             see one more step of the backward reasoning
  cliff            see the cliff again
  quit             stop playing, with no winner
> Press Enter for the next round, or type quit.

=== Round 2 of 2 ===
       votes  water
  Bo       1    100  ##~~~~~~~~~~~~~~~~~~~~~~~~~~~~~~~~~~ <- now
  Ann      2     94  ####................................

It takes 2 of the 3 votes in reach to pass.
> Bo, share out 100 measures, as in "ann 5". You keep the rest.

Bo proposes: Bo 6, Ann 94.
> Ann, do you accept? Type yes or no.
  For:     Bo (1)
  Against: Ann (2)
Rejected, with 1 vote to 2. Bo stays above, out of reach.
The water falls to Ann's ledge, and shrinks to 94 measures.

Ann takes all that's left.

--- Review of round 1 ---
Working backward, each proposer's best shares are:
  If it reaches  water  Ann  Bo
  Bo                94    -  94
  Ann              100    5  95

Ann needed 1 vote from below.
      votes  by waiting  price  offered  cheapest deal
  Bo      2          94     95      100             95
At these prices, the cheapest majority was with Bo.
It costs 95, and leaves Ann 5.
Bo was right to accept 100, since waiting was worth 94.

--- Review of round 2 ---
Working backward, each proposer's best shares are:
  If it reaches  water  Bo  Ann
  Ann               94   -   94
  Bo               100   5   95

Bo needed 1 vote from below.
       votes  by waiting  price  offered  cheapest deal
  Ann      2          94     95       94             95
At these prices, the cheapest majority was with Ann.
It costs 95, and leaves Bo 5.
Ann was free to refuse 94, since waiting was worth 94.

--- Standings ---
  round    1   2  in all
  Bo     100   0     100
  Ann      0  94      94

Bo wins, with 100 measures.
