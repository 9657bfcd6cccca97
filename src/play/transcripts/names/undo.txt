SHARING THE VANISHING WATERFALL

Type rules for the details, hint for help with the reasoning, or quit.

=== Round 1 of 2 ===
        votes  water
  Ann       1    100  ##~~~~~~~~~~~~~~~~~~~~~~~~~~~~~~~~~~ <- now
  Undo      2     10  ####....

It takes 2 of the 3 votes in reach to pass.
> Ann, share out 100 measures, as in "undo 5". You keep the rest.

Ann proposes: Ann 95, Undo 5.
> Undo, do you accept? Type yes or no.
Ann's proposal is taken back.
> Ann, share out 100 measures, as in "undo 5". You keep the rest.

Ann proposes: Ann 89, Undo 11.
> Undo, do you accept? Type yes or no.
  For:     Ann (1) and Undo (2)
  Against: nobody
Passed, by 3 votes to 0.

--- Standings ---
  round   1  in all
  Ann    89      89
  Undo   11      11
> Press Enter for the next round, or type quit.

=== Round 2 of 2 ===
        votes  water
  Undo      1    100  ##~~~~~~~~~~~~~~~~~~~~~~~~~~~~~~~~~~ <- now
  Ann       2     10  ####....

It takes 2 of the 3 votes in reach to pass.
> Undo, share out 100 measures, as in "ann 5". You keep the rest.

Undo proposes: Undo 89, Ann 11.
> Ann, do you accept? Type yes or no.
Undo's proposal is taken back.
> Undo, share out 100 measures, as in "ann 5". You keep the rest.

Undo proposes: Undo 100, Ann 0.
> Ann, do you accept? Type yes or no.
  For:     Undo (1) and Ann (2)
  Against: nobody
Passed, by 3 votes to 0.

--- Review of round 1 ---
Working backward, each proposer's best shares are:
  If it reaches  water  Ann  Undo
  Undo              10    -    10
  Ann              100   89    11

Ann needed 1 vote from below.
        votes  by waiting  price  offered  cheapest deal
  Undo      2          10     11       11             11
No majority was cheaper.
Undo was right to accept 11, since waiting was worth 10.

--- Review of round 2 ---
Working backward, each proposer's best shares are:
  If it reaches  water  Undo  Ann
  Ann               10     -   10
  Undo             100    89   11

Undo needed 1 vote from below.
       votes  by waiting  price  offered  cheapest deal
  Ann      2          10     11        0             11
At these prices, the cheapest majority was with Ann.
It costs 11, and leaves Undo 89.
It was a mistake for Ann to accept 0, since waiting was worth 10.

--- Standings ---
  round   1    2  in all
  Undo   11  100     111
  Ann    89    0      89

Undo wins, with 111 measures.
