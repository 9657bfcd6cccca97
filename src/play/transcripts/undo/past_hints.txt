SHARING THE VANISHING WATERFALL

Type rules for the details, hint for help with the reasoning, or quit.

=== Round 1 of 4 ===
       votes  water
  Ann      3     50  ##~~~~~~~~~~~~~~~~~ <- now
  Bo       2     40  ####..............
  Cy       2     30  ######..........
  Dee      2     20  ########.......

It takes 5 of the 9 votes in reach to pass.
> Ann, share out 50 measures, as in "dee 5". You keep the rest.

Ann proposes: Ann 45, Bo 5, Cy 0, Dee 0.
> Bo, do you accept? Type yes or no.
> Cy, do you accept? Type yes or no.
Working backward, each proposer's best shares are:
  If it reaches  water  Ann  Bo  Cy  Dee
  Dee               20    -   -   -   20
Carry on from there, or type hint for the next step.
> Cy, do you accept? Type yes or no.
> Dee, do you accept? Type yes or no.
That isn't a vote. If you're stuck, type rules.
> Dee, do you accept? Type yes or no.
Cy's vote is taken back.
> Cy, do you accept? Type yes or no.
Bo's vote is taken back.
> Bo, do you accept? Type yes or no.
Ann's proposal is taken back.
> Ann, share out 50 measures, as in "dee 5". You keep the rest.
There's nothing to take back.
> Ann, share out 50 measures, as in "dee 5". You keep the rest.
       votes  water
  Ann      3     50  ##~~~~~~~~~~~~~~~~~ <- now
  Bo       2     40  ####..............
  Cy       2     30  ######..........
  Dee      2     20  ########.......

It takes 5 of the 9 votes in reach to pass.
> Ann, share out 50 measures, as in "dee 5". You keep the rest.
Working backward, each proposer's best shares are:
  If it reaches  water  Ann  Bo  Cy  Dee
  Dee               20    -   -   -   20
  Cy                30    -   -   9   21
Carry on from there, or type hint for the next step.
> Ann, share out 50 measures, as in "dee 5". You keep the rest.

The match is unfinished, so nobody wins.
