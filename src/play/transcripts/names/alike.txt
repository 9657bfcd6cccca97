SHARING THE VANISHING WATERFALL

Type rules for the details, hint for help with the reasoning, or quit.

=== Round 1 of 4 ===
        votes  water
  Al        1     45  ##~~~~~~~~~~~~~~~ <- now
  Alma      2     36  ####............
  Meg       2     25  ######.........
  bo        1     10  ########....

It takes 4 of the 6 votes in reach to pass.
> Al, share out 45 measures, as in "bo 5". You keep the rest.
More than one name starts that way.
> Al, share out 45 measures, as in "bo 5". You keep the rest.
That adds up to 6, but there are 45 measures to share.
> Al, share out 45 measures, as in "bo 5". You keep the rest.

Al proposes: Al 30, Alma 3, Meg 12, bo 0.
> Alma, do you accept? Type yes or no.
That isn't a vote. If you're stuck, type rules.
> Alma, do you accept? Type yes or no.
> bo, do you accept? Type yes or no.
Working backward, each proposer's best shares are:
  If it reaches  water  Al  Alma  Meg  bo
  bo                10   -     -    -  10
Carry on from there, or type hint for the next step.
> bo, do you accept? Type yes or no.
        votes  water
  Al        1     45  ##~~~~~~~~~~~~~~~ <- now
  Alma      2     36  ####............
  Meg       2     25  ######.........
  bo        1     10  ########....

It takes 4 of the 6 votes in reach to pass.
Al proposes: Al 30, Alma 3, Meg 12, bo 0.
> bo, do you accept? Type yes or no.
That isn't a vote. If you're stuck, type rules.
> bo, do you accept? Type yes or no.
  For:     Al (1) and Meg (2)
  Against: Alma (2) and bo (1)
Rejected, with 3 votes to 3. Al stays above, out of reach.
The water falls to Alma's ledge, and shrinks to 36 measures.

        votes  water
  Al        -      -  ## left above
  Alma      2     36  ####~~~~~~~~~~~~ <- now
  Meg       2     25  ######.........
  bo        1     10  ########....

It takes 3 of the 5 votes in reach to pass.
> Alma, share out 36 measures, as in "bo 5". You keep the rest.
Al isn't in reach of this water.
> Alma, share out 36 measures, as in "bo 5". You keep the rest.
Working backward, each proposer's best shares are:
  If it reaches  water  Alma  Meg  bo
  bo                10     -    -  10
  Meg               25     -   25   0
The bottom row is what each expects from waiting. A vote costs 1 more.
> Alma, share out 36 measures, as in "bo 5". You keep the rest.
Working backward, each proposer's best shares are:
  If it reaches  water  Alma  Meg  bo
  bo                10     -    -  10
  Meg               25     -   25   0
The bottom row is what each expects from waiting. A vote costs 1 more.
> Alma, share out 36 measures, as in "bo 5". You keep the rest.

Alma proposes: Alma 35, Meg 0, bo 1.
> bo, do you accept? Type yes or no.

The match is unfinished, so nobody wins.
