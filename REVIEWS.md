# Reviews

## 2027-01-09, at 98a4362
No bug found.

### What was tried
- 6,000 random matches and 1,000 whole weeks in the built game, against a model that tries every
  coalition. They had 18,000 moves taken back, 3,000 ledges with equally cheap majorities, the limits
  of votes and water, and names such as Undo, Keep, Q, Mel and computer. Who was asked, the votes,
  the reviews' prices and verdicts, the standings, the winners and the week's summary all agreed.
- The 15 given cases, which match exactly.
- `undo` repeated, after hints and refused lines, after a fall, between rounds and in a week.
- Signs, fractions, huge numbers, repeated names, CR LF, NUL and bytes that aren't text, as moves.
- Match files that are cut short, doubled, just outside the limits, linked, piped or replaced during
  play. Wrong options, and the largest and smallest seeds.
- A real terminal, Ctrl-D in a round, and the game piped into itself.
- A line of 50 MB, and 500,000 undos. Each took under half a second.

### For the owner to decide
README.md or NOTES.md gives the rule behind each of these, so they aren't counted as bugs.

1. **A person who plays a match against computers alone can never use `undo`.** Each of their moves
   is counted at once, though `rules` lists the command. With `Ann 3 39`, `Dill 4 30 computer` and
   `Bo 6 20 computer`, type the ticket's own slip, `dill 1`, and then `undo`. The round is already
   over, and Ann wins 0 where `dill 10` wins 29. With friends, the same goes for the last vote on
   any proposal, and for a proposal with only computers below. Should such a slip stand?
2. **`undo` stops at a rejection, though the ticket has it reach any move of the round.** With
   examples/friends.txt, type `dill 1`, `no` and `undo`. The round is still on, so by the ticket
   Bo's vote is taken back. The game says "There's nothing to take back." That keeps anyone from
   voting again after seeing the others' votes, and is the open question in NOTES.md.
3. **Anyone at the keyboard can change an earlier person's vote.** With `Ann 1 40`, `Bo 1 30` and
   `Cy 1 20`, Ann types `keep` and Bo types `no`. While the others look away, as README.md advises,
   Cy types `undo`, `yes` and `no`. It passes with Bo counted for it, and is then final. Bo can see
   that on the screen, but can't take it back.

The terminal's echo of votes, and the tie on `--seed 112815 --day saturday`, are as NOTES.md says.
The owner has settled both.

### What's called proved
- README.md said it was proved that `undo` takes nothing back between rounds. No claim says that the
  game keeps its finished rounds from one line to the next. In a scratch copy, an `undo` between
  rounds that wiped the whole match left all 126 claims proved, and a test caught it. The proved
  totals and winners have the same gap, since they speak of the rounds that were kept.
- It said that the proofs rely on each ledge having less water than the one above. They rely on at
  least 6 less, which is why a computer can always afford a majority.

## 2027-01-09, at 6963f7b
No bug found. The code is the same as at the review above, so this one looked where that didn't.

### What was tried
- 5,000 random matches against a separate model, for the hints' tables and the cliff's picture after
  falls and between votes, the backward tables, and the remarks on overpaid and underpaid computers.
  They had 50,000 lines of shares, with starts of names, mixed separators and leading zeros, and
  names such as Al beside Ali and Alice, Yes, Hint and Young. All agreed.
- Both "plays as before" rules, against builds from before matches (8c7a64c) and before `undo`
  (64f5618). 1,500 weeks were the same to the byte in both. So were 1,500 matches in the second,
  apart from the new entry in `rules`.
- 12,000 generated match files, with odd spaces, digits and letters, byte-order marks and CR LF.
  Each was accepted, or refused with the right line, as the ticket on matches says.
- 20,000 seeds, for every rule of dealing in NOTES.md, the review's remarks on a guessed offer, and
  `--day` giving the same cliff as the whole week. The slowest week took 7 ms.
- In a real terminal: five minutes idle at a prompt, output held by Ctrl-S for over a minute, a stop
  and a resume, a resize signal, an arrow key and nonblocking input. The match went on each time.
- Odd file names, a slow pipe as the match file, closed or partly read input, and a full output.

### For the owner to decide
Neither breaks a stated rule, so they aren't counted as bugs.

1. **One stray key ends a match for good.** `q` and `exit` quit at once, though neither README.md
   nor `rules` lists them. With examples/friends.txt, type `dill 10`, `no`, Enter and `q`. Round 1 is
   reviewed, nobody wins, and there's no `undo` and nothing saved. Ctrl-C ends it without even the
   review. Should `q` ask first in a match?
2. **A word for oneself can be read as the start of another's name.** With `Ann 3 39`,
   `Ivy 4 30 computer` and `Bo 6 20`, Ann types `I 29 bo 10`, and proposes "Ann 0, Ivy 29, Bo 10".
   `keep 29 bo 10` does the same if a gardener is named Keeper. That follows the rule on starts of
   names, and `undo` mends it only while a person has yet to vote.
