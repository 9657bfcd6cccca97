# Notes

## Open questions about the spec
- **What does a computer gardener do when it's offered exactly what it expects?** The spec gives only "more" and "less". Here it refuses, so its price is one measure more than it expects. A proposer always votes for its own shares.
- **Does half of the votes make a majority?** Here it doesn't: a tie sends the water down.
- **Must a computer's proposal be perfect?** If they all were, a person would only ever be offered their exact price or nothing, and voting would take no thought. So on the top ledge, and only there, a computer guesses at the person's price, and offers 1 to 3 measures more or less than waiting is worth. Nobody's expectations depend on the top ledge, so they all stay exact.
- **What should a gardener expect if the person will have two equally cheap majorities to pick from?** Here it expects the one that a computer would pick, and that's what "their best" means in rule 4. A person who picks the other wins just as much, but then some computers get more than they expected, and some less. That takes a tie on the person's ledge after a fall, which about 1 Saturday in 100,000 has (`--seed 112815 --day saturday`, then `no` and `fern 16`). The alternative is never to deal such a cliff.

## Rules that must always hold
1. Shares are whole measures, none is negative, and they add up to exactly the water remaining.
2. Only gardeners still in reach vote or get a share, and a proposal passes just when more than half of their votes are for it.
3. A computer gardener always accepts more than it expects from waiting, and always refuses less.
4. What a gardener expects from waiting is what it really gets if the water falls and everyone below plays their best.
5. Each rejection drops the water by one ledge and leaves less of it, and every day ends with the water shared.
6. The review is honest: the deal that it calls cheapest would have passed, and none that passes is cheaper, if everyone holds out for their price. It names everyone who would have accepted less than they were offered.
7. A line that the game can't use changes nothing.

## Other rules
- Between equally cheap majorities, a computer picks the one with the nearest gardener that the other lacks. The review holds a proposal against whichever of them has the most water in common with it, so the person is never faulted for picking one over another.
- Computers expect the person to play their best lower down, and to refuse an offer that only equals waiting.
- The person starts on the top ledge on Monday, Wednesday, Friday and Sunday. On the other days their vote decides the first proposal.
- Each gardener has 1 to 6 votes, and nobody starts a day with half of them. The last ledge gets 8 to 20 measures, and each drop evaporates 7 to 14.
- When the person starts on top, a majority costs at least a fifth of the water. When they start lower, waiting is worth at least 6 measures to them.
- A person who's left above watches the computers finish the day. Whoever is alone on the last ledge takes what's left without being asked.
- Hints cost no water, but the week's summary counts the steps that were shown. They never show the step for the ledge that the water is on.
- Capitals, commas, colons and equals signs in shares don't matter, and any start of a name will do. If the person names their own share (`you` or `me`), the shares have to add up as typed.
- Quitting or the end of the input ends the game with exit code 0 and a summary of the finished days. Nothing is saved.
