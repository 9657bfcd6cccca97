# Notes

## Open questions about the spec
None.

## Rules that must always hold
1. Shares are whole measures, none is negative, and they add up to exactly the water remaining.
2. Only gardeners still in reach vote or get a share, and a proposal passes just when more than half of their votes are for it. A proposer always votes for its own shares.
3. A computer gardener always accepts more than it expects from waiting, and always refuses the same or less, so its price is one measure more than it expects. It prices people in the same way and proposes its best shares, apart from its guess on the top ledge in a week.
4. What a gardener expects from waiting is what it really gets if the water falls and everyone below, person or computer, plays as a computer would.
5. Each rejection drops the water by one ledge and leaves less of it, and every day or round ends with the water shared.
6. The review is honest: the deal that it calls cheapest would have passed, and none that passes is cheaper, if everyone holds out for their price. It names everyone who would have accepted less than they were offered, except the people in a match, since nobody knows what they would have taken.
7. A line that the game can't use changes nothing, so the same person is asked again.
8. In a finished match everyone has stood on every ledge exactly once, and each total is just what that gardener won. If all play as computers would, all tie with the top ledge's water.
9. Each person in reach casts their own vote, once for each proposal by another, and an answer counts as that of the person who was asked. No vote is shown until all are cast.
10. Only a person's own proposal or vote is ever taken back, and never once its votes have been shown. The match then goes on just as if the move had never been typed.
11. A match ends early only on `quit` or the end of the input.
12. Once a day or a round is finished, nothing that's typed loses it or changes it.

## Other rules
- Between equally cheap majorities, a computer picks the one with the nearest gardener that the other lacks. A person who picks another wins just as much, but then some gardeners get more than they expected, and some less (`--seed 112815 --day saturday`, then `no` and `fern 16`). The review never faults that choice, since it holds a proposal against whichever cheapest majority has the most water in common with it.
- The review judges each person's vote with all other votes as they were cast.
- A person who's left above watches the others finish. Whoever is alone on the last ledge takes what's left without being asked.
- Each hint shows one more step, whoever asks, but never the step for the ledge that the water is on. Hints start over each day or round, and a week's summary counts the steps that they showed.
- Capitals, commas, colons and equals signs in shares don't matter. If the proposer names their own share, the shares have to add up as typed. A name with no number after it isn't shares.
- A share over 100, or of 100 where there's less water, is told how much water there is. Other shares that are too large are told what they add up to.
- `y` and `accept` mean `yes`, `n` and `reject` mean `no`, `help` and `?` mean `rules`, and `next` means Enter. Between days or rounds, only the words for going on, for the rules and for quitting do anything.
- Quitting or the end of the input ends the game with exit code 0. An unfinished day or round counts for nothing.

### In a week
- The person starts on the top ledge on Monday, Wednesday, Friday and Sunday, and a majority then costs at least a fifth of the water.
- On the other days, the computer on the top ledge guesses at the person's price, and offers 1 to 3 measures more or less than waiting is worth. Waiting is worth at least 6 measures to them, and their vote decides that proposal.
- Each gardener is dealt 1 to 6 votes, and nobody starts a day with half of them. The last ledge gets 8 to 20 measures, and each drop evaporates 7 to 14.
- `q` and `exit` quit too.
- In shares, any start of a name will do, and so will any start of `you`.

### In a match
- In the file, `computer` is in lower case, and a number is just digits. A seventh ledge is a bad line, and so is the later of two lines that clash. Too few ledges, or no person, is no line's fault.
- The people below the proposer are all asked, from the top down, even if the result is already certain.
- `hint`, `cliff`, `rules` and refused lines aren't moves, so `undo` passes over them, and hints carry on from where they were.
- A gardener may be named after a command, such as Cliff or Undo. `cliff` by itself is the command, and `cliff 5` is a share.
