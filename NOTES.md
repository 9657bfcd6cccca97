# Notes

## Open questions about the spec
None.

## Rules that must always hold
1. Shares are whole measures, none is negative, and they add up to exactly the water remaining.
2. Only gardeners still in reach vote or get a share, and a proposal passes just when more than half of their votes are for it. Exactly half sends the water down.
3. A computer gardener always accepts more than it expects from waiting, and always refuses the same or less, so its price is one measure more than it expects. A proposer always votes for its own shares.
4. What a gardener expects from waiting is what it really gets if the water falls and everyone below plays their best. Between equally cheap majorities, "their best" is the one that a computer would pick.
5. Each rejection drops the water by one ledge and leaves less of it, and every day or round ends with the water shared.
6. The review is honest: the deal that it calls cheapest would have passed, and none that passes is cheaper, if everyone holds out for their price. It names everyone who would have accepted less than they were offered, except the people in a match, since nobody knows what they would have taken.
7. A line that the game can't use changes nothing. In a match, the same person is asked again, and earlier votes stand.
8. In a finished match everyone has stood on every ledge exactly once, and each total is just what that gardener won. If all play as computers would, all tie with the top ledge's water.
9. Each person in reach casts their own vote, once for each proposal by another, and nobody else votes for them. The game can't tell who's typing, so an answer counts as that of the person who was asked. No vote is shown until all are cast.
10. In a match a computer never guesses. It prices people as it prices other computers, and proposes its best shares on every ledge.
11. Once a move is taken back, the match goes on just as if it had never been typed. Only a person's own proposal or vote is ever taken back. A move stands once its votes have been shown, so `undo` never reaches back past a rejection.
12. A match ends early only on `quit` or the end of the input.
13. Once a day or a round is finished, nothing that's typed loses it or changes it.

## Other rules
- Between equally cheap majorities, a computer picks the one with the nearest gardener that the other lacks. The review holds a proposal against whichever of them has the most water in common with it, so a person is never faulted for picking one over another.
- A person who picks another majority that's as cheap wins just as much, but then some gardeners get more than they expected, and some less. Such cliffs are still dealt, on about 1 Saturday in 100,000 (`--seed 112815 --day saturday`, then `no` and `fern 16`).
- Computers expect people to play their best lower down, and to refuse an offer that only equals waiting.
- A person who's left above watches the others finish. Whoever is alone on the last ledge takes what's left without being asked.
- Hints cost no water. They never show the step for the ledge that the water is on.
- Capitals, commas, colons and equals signs in shares don't matter. If the proposer names their own share, the shares have to add up as typed.
- Quitting or the end of the input ends the game with exit code 0 and a summary of the finished days or rounds. Nothing is saved.

### In a week
- On the top ledge, and only there, a computer guesses at the person's price, and offers 1 to 3 measures more or less than waiting is worth. Nobody's expectations depend on the top ledge, so they all stay exact.
- The person starts on the top ledge on Monday, Wednesday, Friday and Sunday. On the other days their vote decides the first proposal.
- Each gardener has 1 to 6 votes, and nobody starts a day with half of them. The last ledge gets 8 to 20 measures, and each drop evaporates 7 to 14.
- When the person starts on top, a majority costs at least a fifth of the water. When they start lower, waiting is worth at least 6 measures to them.
- The summary counts the steps that hints showed.
- `q` and `exit` quit too. In a match they're refused, like any line that can't be used.
- In shares, any start of a name or of `you` will do, and so will `me`.

### In a match
- In the file, `computer` is in lower case, and a number is just digits. A seventh ledge is a bad line, and so is the later of two lines that clash. Too few ledges, or no person, is no line's fault.
- Everyone below the proposer is asked from the top down, even if the result is already certain.
- The terminal's echo is left alone, so a typed `yes` or `no` stays on the screen. README.md warns of it.
- Anyone may type `undo`, at any prompt in a round. It takes back the latest move on the water's ledge, says whose it was but not how they voted, and asks that person again. With no such move, it says "There's nothing to take back."
- `hint`, `cliff`, `rules` and refused lines aren't moves, so `undo` passes over them, and hints carry on from where they were.
- In shares, only the whole words `me` and `you` mean the proposer. A whole name means its owner, and any other start of a name has to fit just one gardener in the match, counting those left above. `i` and `keep` never stand for a longer name. If one starts that way, and none is just that word, the game says "Type me for your own share, or more of a gardener's name." A name with nothing after it, even `i`, just isn't shares.
- A gardener may be named after a command, such as Cliff or Undo. `cliff` by itself is the command, and `cliff 5` is a share.
- Hints are shared: each shows one more step, whoever asks, and they start over each round.
- Between rounds, as between days, only Enter, `next`, `rules` and `quit` do anything.
- Reviews wait until the match ends or is left. Each person's vote is judged with all other votes as they were cast.
- The highest total wins, person or computer, and equal highest totals tie. A match that's left early has no winner, and its unfinished round counts for nothing.
