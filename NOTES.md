# Notes

## Open questions about the spec
- **What does a computer gardener do when it's offered exactly what it expects?** The spec gives only "more" and "less". Here it refuses, so its price is one measure more than it expects. A proposer always votes for its own shares.
- **Does half of the votes make a majority?** Here it doesn't: a tie sends the water down.
- **Must a computer's proposal be perfect?** If they all were, a person would only ever be offered their exact price or nothing, and voting would take no thought. So on the top ledge, and only there, a computer guesses at the person's price. Nobody's expectations depend on the top ledge, so they all stay exact.

## Rules that must always hold
1. Shares are whole measures, none is negative, and they add up to exactly the water remaining.
2. Only gardeners still in reach vote or get a share, and a proposal passes just when more than half of their votes are for it.
3. A computer gardener always accepts more than it expects from waiting, and always refuses less.
4. What a gardener expects from waiting is what it really gets if the water falls and everyone below plays their best.
5. Each rejection drops the water by one ledge and leaves less of it, and every day ends with the water shared.
6. The review is honest: the deal that it calls cheapest would have passed, and none that passes is cheaper.
7. A line that the game can't use changes nothing.
