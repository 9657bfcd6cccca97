# Sharing the Vanishing Waterfall

A coalition game for the terminal. Gardeners on a cliff divide a waterfall that evaporates as it
drops. The one at the water proposes shares, and a weighted majority accepts them or lets the water
fall a ledge, which leaves the proposer above with no vote and no share. Computer gardeners reason
backward from the last ledge to price their votes.

You play a week of seven cliffs, growing from three gardeners to six. On some days you buy a
majority, and on others you judge an offer. After each day a review shows the backward reasoning,
everyone's price and who could have been won over more cheaply. Or play a match with friends at one
keyboard, on a cliff of your own.

## Playing
    stet build
    tmp/main                          # a fresh week
    tmp/main --seed 7                 # the same week every time
    tmp/main --seed 7 --day friday    # start later in that week

With seed 7, Monday looks like this:

             votes  water
      You        3     39  ##~~~~~~~~~~~~~ <- now
      Dill       4     30  ####..........
      Elder      6     20  ######.......

Elder would take the last 20, so Dill would have to pay Elder 21 and keep just 9. Type `dill 10`,
and you keep 29.

| Type | To |
|-|-|
| `dill 10 elder 2` or `d10 e2` | give those shares, and keep the rest |
| `29 10 0` | give every share, from yours down |
| `keep` | propose to keep it all |
| `yes`, `no` | vote on someone else's shares |
| `hint` | see one more step of the backward reasoning |
| `cliff`, `rules`, `quit` | see the cliff or the rules again, or stop |

## A match with friends
    tmp/main --match examples/friends.txt

The file has a line for each ledge, from the top: name, votes, water, and `computer` unless a person
plays. That one is:

    Ann 3 39
    Dill 4 30 computer
    Bo 6 20

Ann types `dill 10`, Bo types `no`, and it passes by 7 votes to 6. Enter starts the second round,
with Dill on top and Ann at the bottom.

- **The file** has 2 to 6 ledges, and at least one person. A name is 1 to 12 letters, A to Z.
  Ignoring capitals, names differ, and none is `you` or `me`. Votes and water are from 1 to 100, and
  each ledge has at least 6 less water than the one above. Any other file, or `--match` with
  `--seed` or `--day`, exits with 2 and says why.
- **Rounds.** There's one for each ledge, played like a day. Then everyone climbs one ledge, and the
  top gardener goes to the bottom. Votes and water stay with the ledges. Computers never guess.
- **Bargaining.** Each person below the proposer is asked in turn, and the game shows no vote until
  all are cast. Your terminal still shows what's typed, so look away if votes are to be secret.
- **Names in shares.** `me` and `you` mean the proposer, and any other word is read as a name, even
  `my` if Myra plays. A whole name means its owner, and a start of a name has to fit just one
  gardener, in reach or not. But `i` and `keep` never stand for a longer name: with Ivy in the
  match, `I 29` is refused, so type `me 29` or `iv 29`. `keep` by itself is always the command.
- **Slips.** `undo` takes back the last proposal or vote that a person typed, and asks them again.
  Type it again for the move before that. Once the votes on a proposal have been shown, it and its
  votes stand, so the last vote is always final. A computer's proposal is never taken back, and a
  week has no `undo`. A person who plays against computers alone never has a move to take back,
  since each is counted at once.
- **Trust.** The game can't tell who's typing. While the others look away, a later voter can `undo`
  an earlier person's vote and answer in their place. The screen shows whose move was taken back,
  as in "Bo's vote is taken back."
- **The end.** Standings follow each round, and the reviews wait until the match ends. The highest
  total wins. To leave early, type `quit` in full or end the input. The finished rounds are then
  reviewed, and nobody wins. Ctrl-C loses the reviews, and nothing is saved.

## What's proved
These hold on every cliff that the game allows, and for every way to play. What's said of a day
holds for a round of a match too, apart from the day's best and dealing.

Three things are only tested throughout: that the game doesn't crash or hang, that the screens show
the right names and figures, and the loop in src/main.stet, which passes each line to the game until
the game or the input ends.

- **Shares.** Every proposal that's voted on has a whole, nonnegative share for each gardener in
  reach and nobody else, and they add up to exactly the water remaining. In shares by name, nobody
  but the proposer gets water unless the line has their whole name, or a start of it other than
  `me`, `you`, `i` and `keep`. Splitting the line into words, who gets which number, and putting
  those shares to the vote are only tested.
- **Votes.** Just the gardeners in reach vote, and a proposal passes just when more than half of
  their votes are for it. On another's proposal, a computer gardener accepts more than it expects
  from waiting, and refuses anything else.
- **Your moves.** `yes`, `y` and `accept` count for the shares on offer, `no`, `n` and `reject`
  count against them, and no other line casts a vote. A line makes one move at most, and the game
  makes none for you, unless you're alone on the last ledge. `hint`, `cliff` and `rules` cost no
  water, and a line that the game refuses changes nothing. Trimming your line, ignoring its
  capitals, and which lines are read as which shares are only tested.
- **Several people.** The one who's asked is the highest person below the proposer who has yet to
  vote. The answer counts as their vote and nobody else's, and earlier votes stand. A proposal is
  decided only once each of them has voted, and until then a vote gets no reply. That `cliff`,
  `hint` and `undo` give no vote away is only tested.
- **Undo.** In a round of a match, while a proposal still waits for someone's vote, `undo` puts the
  game back just as it was before the last proposal or vote that a person typed on that ledge. It
  leaves alone the hints, the finished rounds, a computer's proposal and every vote that has been
  counted. It's refused if no person has moved on that ledge. That it's refused between rounds and
  in a week is only tested.
- **Falls.** The water falls only after a rejection, by one ledge, and never off the last. So every
  day ends with the water shared, after no more proposals than it has ledges.
- **Computers' proposals.** A computer can always afford a majority, and below the top ledge it
  proposes the best shares. In a match it does on the top ledge too. Those pass, and no shares that
  pass leave their proposer more, if everyone votes as a computer does. They depend on votes and
  water alone, and not on who is a person. Which of two equally cheap majorities it picks is only
  tested.
- **Waiting.** After any fall, the next proposal passes and pays each gardener just what it expected
  from waiting, if people move as computers would. So where two majorities are equally cheap, a
  person has to pick the one that a computer would (see NOTES.md).
- **The day's best.** You win your share of the proposal that passed, or nothing if you were left
  above. No play wins more than the day's "best", and following the backward reasoning wins just
  that.
- **The review.** If everyone holds out for their price, the deal that it calls cheapest passes, and
  none that passes leaves the proposer more. Which of several equally cheap deals it shows, its
  table and its sentences are only tested.
- **A match.** After each round everyone climbs one ledge, and votes and water stay. So in a
  finished match everyone has stood on every ledge exactly once. Each total is the sum of that
  gardener's shares of the proposals that passed. The winners are just those with the highest total,
  and an unfinished match has none. If all play as computers would, each total is the top ledge's
  water. The order of the standings is only tested.
- **Leaving a match.** `quit` ends a match at any prompt, and no other line ends one before its last
  round is finished.
- **Finished days and rounds.** Each is recorded once, by the line that finishes it: a round whole,
  and a day with what you won and its best. No later line loses, alters or reorders them, in a week
  or a match, whether it's accepted or refused. So `stet prove` fails for a command that would.
  Tests also try every command, every key and drawn lines at each prompt, and compare the summary
  or the reviews and standings before and after. That a day's hints are counted right is only
  tested.
- **Dealing.** On a dealt cliff nobody has half of the votes, the last ledge gets 8 to 20 measures,
  and each drop evaporates 7 to 14. If you start below the top, waiting is worth at least 6 measures
  to you, the first offer misses that by 1 to 3, and your vote decides it. That dealing always finds
  such a cliff is only tested.

## What's only tested, or checked as it runs
- Tested against a plain version of the rules (src/plain.tests and src/referee.tests): the backward
  reasoning, the figures in each scene, vote and hint however far the water has fallen, that each
  vote a person had a part in gets its review, and what that review says. Whole matches are too,
  with their standings, moves that are taken back, and what leaving at any point shows.
- Tested in other ways: the layout of the screens, the week's summary, the command line, reading a
  match's file, that a seed repeats its week, that a majority costs at least a fifth of the water
  when you start on top, and that no line crashes the game.
- Checked whenever a cliff is made: that each ledge has at least 6 less water than the one above,
  and that nobody stands on two ledges. The proofs rely on both.
