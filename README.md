# Sharing the Vanishing Waterfall

A coalition game for the terminal. Gardeners on a cliff divide a waterfall that evaporates as it
drops. The one at the water proposes shares, and a weighted majority accepts them or lets the water
fall a ledge, which leaves the proposer above with no vote and no share. Computer gardeners reason
backward from the last ledge to price their votes.

You play a week of seven cliffs, growing from three gardeners to six. On some days you buy a
majority, and on others you judge an offer. After each day a review shows the backward reasoning,
everyone's price and who could have been won over more cheaply.

## Playing
    stet build
    tmp/main                          # a fresh week
    tmp/main --seed 7                 # the same week every time
    tmp/main --seed 7 --day friday    # start later in that week

With seed 7, Monday looks like this:

             votes  water
      You        3     39  ##~~~~~~~~~~~~~ <- now
      Dill       4     30  ####..........
      Elder      6     20  ######.......

Elder would take the last 20, so Dill would have to pay Elder 21 and keep just 9. Type `dill 10`,
and you keep 29.

| Type | To |
|-|-|
| `dill 10 elder 2` or `d10 e2` | give those shares, and keep the rest |
| `29 10 0` | give every share, from yours down |
| `keep` | propose to keep it all |
| `yes`, `no` | vote on someone else's shares |
| `hint` | see one more step of the backward reasoning |
| `cliff`, `rules`, `quit` | see the cliff or the rules again, or stop |

## What's proved
- Every proposal that's voted on has a whole, nonnegative share for each gardener in reach and
  nobody else, and they add up to exactly the water remaining.
- Just the gardeners in reach vote, and a proposal passes just when more than half of their votes
  are for it.
- On another's proposal, a computer gardener accepts more than it expects from waiting, and refuses
  anything else.
- The water falls only after a rejection, by one ledge, and never off the last.
- The best shares for a ledge pass, and no shares that pass leave their proposer more, if everyone
  votes as a computer does. The deal that the review calls cheapest leaves just that much, and is
  either those shares or the proposal that did pass.
- A line that the game refuses changes nothing.

## What's only tested, or checked as it runs
- Tested: that what a gardener expects from waiting is what it then gets, that no play wins more
  than the day's "best", and that every week can be played to that score.
- Tested: that your line is read as you meant it, that the screens and the review's sentences show
  the right figures, and that dealing always finds a cliff worth playing.
- Checked on every call: that each ledge has less water than the one above, and that a computer can
  afford a majority.
