# Notes

## Open questions about the spec
None.

## Rules that must always hold
1. A score that I build by adding, multiplying or substituting has exactly the value that I'd get by hand, for every setting. If it's too large, I'm told, and if it isn't, it's never refused.
2. Scores that agree on every setting have identical whole-number terms.
3. A condition is 1 when it holds and 0 when it doesn't. A penalty costs nothing when its rule is kept, and at least 1 when it's broken.
4. The effect of a flip is exactly the score after it minus the score before it.
5. A switch is fixed only when doing so keeps at least one optimum.
6. After reduction no term has more than two switches, and for each setting of my switches, the best setting of the helpers gives exactly my original score. Every switch in the tables is below their switch count.
7. If my strict rules can all be kept, then the optimizer's best answer reads back as the best setting that keeps them.
8. No input makes a call panic or run forever, though one can use up my memory.
9. For any answer to a prepared problem, however poor, the report is exactly true of the names that it lists.
10. If a problem's strict rules and pins can all be kept, every best answer for its tables keeps them, and no setting that keeps them has a better total. The tables' value there is the total, negated if I want the highest.
11. A switch, an objective or a rule that's refused leaves the problem as it was, and changing a problem never alters what was prepared from it.
12. Whatever is too large, in the tables or in a report, is refused and never rounded.
13. For any answer, however poor, the report lists every switch that I pinned on, and none that I pinned off. No pinned switch is in the tables.
14. Pinning never alters the prepared problem that it starts from.
15. An answer that lists a number twice never gets a report.
16. However I hand over a setting, every score has the same value there, and the same conditions hold.
17. Where pinning switches one by one succeeds, pinning them in one call gives identical tables and reports.

## Other rules that a user would notice
- A score can't have the weight -2^63, since its size is over the limit.
- A penalty for a count, a target or a limit is the square of the distance, so it's refused as too large if the amount can be more than about 3 billion from the target or limit, and sooner if it has many switches. The size of the target or limit itself doesn't matter. `at_most_one` costs 1 for each pair that's on.
- A limit that the amount's bounds always keep is the zero score, and takes no slack switches. A limit that's refused takes none either.
- A penalty for a rule that can't be kept isn't an error. It's at least 1 for every setting, unless it's so far from being kept that it's too large.
- A switch is evident if the signs and sizes of its own terms show that one setting is never worse, whatever the other switches are.
- If both settings of a switch are evidently as good, as when its terms have all canceled, it's fixed off.
- Reduction replaces the pair that's in the most long terms first, and the lowest pair in a tie. It looks at only the first 12 switches of a term at a time, and doesn't promise the fewest helpers.
- A helper's penalty is 1 more than the larger of the positive and the negative weights that it carries, each summed, so a wrong helper never ties with a right one.
- A reduction is refused as too large only if the reduced score doesn't fit.
- `reduce`, `at_most` and `at_least` refuse a score that has a switch at or above the count that they're given.
- A new problem asks for the lowest of the objective 0, and a later objective replaces an earlier one.
- Names are compared exactly, so "a", "A" and " a" are three names, and a space isn't an empty one.
- A strict rule's coarsest unit is the greatest common divisor of its amount's weights, apart from the constant.
- A priced rule stays in my own units, since its charge does. So it's too large if its amount can be more than about 3 billion from its number, and sooner at a higher price. That holds even if it can't be kept, but not for a limit that the amount's bounds always keep.
- Strict rules outweigh the objective and all the charges together, so a large priced rule makes the strict ones larger too.
- A rule that's too large is refused when the problem is prepared, and not when it's added. If several are, the first is named.
- A rule is named if it's too large with nothing else in the problem. Failing that, and if the objective fits by itself, a strict rule is named if it's too large at the weight that the objective alone calls for.
- A report is refused, with the rule's name, if a miss is more than 2^63 - 1.
- A switch that was fixed as evident, or that nothing depends on, can be pinned either way. A pin can also bring back into the tables a switch that had been fixed.
- The order of my pins makes no difference to the tables.
- A list of pins with an unknown or reversed switch is refused for that, even if its tables would be too large as well.
- A pin is refused if the new tables would be too large, as when it brings back long terms with weights near the limit, or the old tables only just fit because some penalties canceled each other. The culprit is named as it is when a problem is prepared.
