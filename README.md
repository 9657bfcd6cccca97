# Sharing the Vanishing Waterfall

This is a terminal game about building a majority, and about reasoning backward to what a vote is
worth. Gardeners on a cliff have to divide a waterfall that evaporates as it drops. The gardener at
the water proposes shares, which pass if more than half of the votes in reach are for them.
Otherwise the water falls a ledge and shrinks, and the proposer is left above with no vote and no
share. A computer gardener accepts only more than it expects from waiting.

## Playing a week
You play seven days against computers, on cliffs that grow from three gardeners to six. On some days
you buy a majority, and on others you judge an offer.

    stet build
    tmp/main --seed 7

A seed always deals the same week, and without one you get a fresh week. Add `--day friday` to start
on a later day. After its welcome, this week begins as follows, where you type `dill 10`.

    === Monday ===
             votes  water
      You        3     39  ##~~~~~~~~~~~~~ <- now
      Dill       4     30  ####..........
      Elder      6     20  ######.......

    It takes 7 of the 13 votes in reach to pass.
    > Share out 39 measures, as in "elder 5". You keep the rest.
    dill 10

    You propose: you 29, Dill 10, Elder 0.
      For:     you (3) and Dill (4)
      Against: Elder (6)
    Passed, by 7 votes to 6.

Elder would take the last 20, so Dill would have to pay Elder 21 and keep just 9. That's why 10 buys
Dill's vote. After each day, a review shows this reasoning, who could have been won over more
cheaply, and the day's best, which is the most that you could have won. When you stop, a summary
adds up the days that you finished.

| Type | To |
|-|-|
| `dill 10 elder 2` or `d10 e2` | give those shares, and keep the rest |
| `me 29 dill 10` or `29 10 0` | give your own share too |
| `keep` | propose to keep it all |
| `yes`, `no` | vote on someone else's shares |
| `hint` | see one more step of the backward reasoning, at no cost |
| `cliff`, `rules`, `quit` | see the cliff or the rules again, or stop |

## Playing a match
Friends play a match at one keyboard, on a cliff that a file describes.

    tmp/main --match examples/friends.txt

The file has a line for each ledge, from the top. It gives a name, votes and water, and then
`computer` unless a person plays.

    Ann 3 39
    Dill 4 30 computer
    Bo 6 20

In the first round of this one, Ann types `dill 10` and Bo types `no`.

    > Ann, share out 39 measures, as in "bo 5". You keep the rest.
    dill 10

    Ann proposes: Ann 29, Dill 10, Bo 0.
    > Bo, do you accept? Type yes or no.
    no
      For:     Ann (3) and Dill (4)
      Against: Bo (6)
    Passed, by 7 votes to 6.

There's a round for each ledge, played like a day and followed by the standings. Then everyone
climbs one ledge and the top gardener goes to the bottom, while the votes and water stay where they
are. The reviews wait until the match ends. The highest total wins, whether it's a person's or a
computer's, and equal highest totals tie.

- **Your own file** needs 2 to 6 ledges and at least one person. A name is 1 to 12 letters, A to Z.
  Ignoring capitals, names have to differ, and none may be `you` or `me`. Votes and water are from 1
  to 100, and each ledge has at least 6 less water than the one above. Given any other file, or
  `--seed` or `--day` as well, the game says what's wrong and exits with 2.
- **In shares,** `me` and `you` mean the proposer, and any other word is read as a name, even `my`
  if Myra plays. A whole name means its owner, and a start of a name has to fit just one gardener,
  in reach or not. `i` and `keep` never stand for a longer name, so type `iv 29` to pay Ivy.
- **Votes aren't fully secret.** The game shows no vote until all are cast, but your terminal shows
  what's typed, so the others have to look away.
- **`undo`** takes back the last proposal or vote that a person typed, and asks them again. Type it
  again for the move before. Once votes have been shown they stand, so the last vote is always
  final, and a person who plays against computers alone can take nothing back. A week has no `undo`.
- **Anyone can type `undo`,** so a later voter could answer again in an earlier one's place. The
  screen says whose move was taken back, but not how they voted.
- **To leave early,** type `quit` in full or end the input. The finished rounds are reviewed, and
  nobody wins. Ctrl-C loses the reviews, and nothing is ever saved.

## What's proved
These hold on every cliff that the game allows, however it's played.

- Every proposal that's voted on divides exactly the water that remains, in whole measures, among
  those in reach. Shares that are read by name pay only the proposer and those whom the line names.
- A proposal passes just when more than half of the votes in reach are for it. Otherwise the water
  falls one ledge, and it never falls off the last.
- On another's proposal, a computer accepts more than it expects from waiting, and nothing else.
  Except on the top ledge in a week, it proposes the shares that leave it the most of any that pass,
  if all vote as computers do.
- Waiting pays each gardener what it expected, if people then move just as computers would.
  NOTES.md says what happens if they pick another majority that's as cheap.
- A yes or a no counts for the person who was asked, and gets no reply until all have voted. A line
  makes one move at most, a refused line changes nothing, and hints cost no water.
- `undo` puts a round back as it was before a person's last move, if its votes are yet to be shown.
- No play in a week wins more than the day's best, and the backward reasoning wins just that.
- If everyone holds out for their price, the deal that the review works out as cheapest passes, and
  none that passes is cheaper.
- In a finished match, everyone has stood on every ledge once, each total is what that gardener won,
  and the highest totals win. If all play as computers would, all tie.
- No line but `quit` ends a match early, and no line loses or alters a finished day or round.
- In a week, nobody starts a day with half of the votes. Each ledge's water, and a computer's guess
  at your price, are in the ranges that NOTES.md gives, and your vote decides the guessed offer.

The proofs rely on two things that are checked as a cliff is made: each ledge has at least 6 less
water than the one above, and nobody stands on two ledges.

## What's only tested
Everything else is only tested, and that includes these things.

- The game doesn't crash or hang, and dealing always finds a cliff that's worth playing.
- The options and a match's file are read correctly, and each line reaches the game. Capitals and
  spaces are ignored, and the shares that go to the vote are the ones that were typed.
- The screens, hints, reviews, standings and summary show the right names and figures, and none
  gives a vote away early.
- Of two equally cheap majorities, a computer and the review each pick the one that NOTES.md says.
- `undo` is refused between rounds and in a week.

Tests compare the reasoning and the screens with a slow, plain version of the rules, in
src/plain.tests, src/referee.tests and src/review.tests. Tests of whole games are in src/play/, by
subject, and its transcripts are compared to the byte. To run every check, use
`stet prove --thorough` and then `stet test --thorough --scripts`.
