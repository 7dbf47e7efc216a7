# Notes

## Open questions about the spec
- **Which way is best?** The spec speaks of an optimum without a direction. Here lower is better, as it is for most outside optimizers, so a penalty adds to a score. To look for the highest, negate the score first.
- **How large can a whole number be?** Outside optimizers take 64 bits at most, so a score is refused if the sizes of its weights add up to more than 2^63 - 1. Every value of a score then fits in an Int too. A strict limit reaches that soon, since its penalty is a square times the strict weight. Choosing half of 100 items that each weigh and are worth 12,000 fits, but at 15,000 it's refused. Larger numbers would need weights of any size, which an optimizer would have to round. And one that uses floats rounds weights over 2^53 already, which that example passes by 5,000. Nothing warns of that.
- **What is "evident"?** Here it's a switch for which the signs and sizes of its own terms show that one setting is never worse, whatever the other switches are. Stronger tests, such as roof duality, would fix more.
- **Should a score with too many terms be refused?** There's no limit, so `any_of` 23 switches takes 10 s and 2.3 GB, each switch more doubles that, and with 40 the program runs out of memory and gets no error. The alternative is a limit on terms that the caller can raise.
- **How long can a term be?** Reducing one takes time as the square of its length: 0.1 s for 10,000 switches, and 15 s for 200,000. It needs a helper for nearly every switch, so that's taken to be longer than anyone reduces. The alternative is to shorten terms in place, which would add state to the reducer and its proof.

## Rules that must always hold
1. A score that I build by adding, multiplying or substituting has exactly the value that I'd get by hand, for every setting. If it's too large, I'm told, and if it isn't, it's never refused.
2. Scores that agree on every setting have identical whole-number terms.
3. A condition is 1 when it holds and 0 when it doesn't. A penalty costs nothing when its rule is kept, and at least 1 when it's broken.
4. The effect of a flip is exactly the score after it minus the score before it.
5. A switch is fixed only when doing so keeps at least one optimum.
6. After reduction no term has more than two switches, and for each setting of my switches, the best setting of the helpers gives exactly my original score. Every switch in the tables is below their switch count.
7. If my strict rules can all be kept, then the optimizer's best answer reads back as the best setting that keeps them.
8. No input makes a call panic or run forever, though one can use up my memory.

## Other rules that a user would notice
- A switch that's listed twice in a term, a setting or a counting rule counts once.
- A score can't have the weight -2^63, since its size is over the limit.
- A penalty for a count, a target or a limit is the square of the distance, so it's refused as too large if the amount can be more than about 3 billion from the target or limit, and sooner if it has many switches. The size of the target or limit itself doesn't matter. `at_most_one` costs 1 for each pair that's on.
- A limit that the amount's bounds always keep is the zero score, and takes no slack switches. A limit that's refused takes none either.
- A rule that can't be kept isn't an error. Its penalty is at least 1 for every setting, unless it's so far from being kept that it's too large.
- If both settings of a switch are evidently as good, as when its terms have all canceled, it's fixed off.
- Reduction replaces the pair that's in the most long terms first, and the lowest pair in a tie. It looks at only the first 12 switches of a term at a time, and doesn't promise the fewest helpers.
- A helper's penalty is 1 more than the larger of the positive and the negative weights that it carries, each summed, so a wrong helper never ties with a right one.
- A reduction is refused as too large only if the reduced score doesn't fit.
- `reduce`, `at_most` and `at_least` refuse a score that has a switch at or above the count that they're given.
