# Notes

## Open questions about the spec
None.

## Rules that must always hold
1. A score that I build by adding, multiplying or substituting has exactly the value that I'd get by hand, for every setting, and is only refused if it's too large. Whatever is too large, in a score, the tables or a report, is refused and never rounded.
2. Scores that agree on every setting have identical whole-number terms.
3. However I hand over a setting, every score has the same value there, and the same conditions hold.
4. A condition is 1 when it holds and 0 when it doesn't. A penalty costs nothing when its rule is kept, and at least 1 when it's broken.
5. The effect of a flip is exactly the score after it minus the score before it.
6. A switch is fixed only when doing so keeps at least one optimum.
7. After reduction no term has more than two switches, and for each setting of my switches, the best setting of the helpers gives exactly my original score. Every switch in the tables is below their switch count.
8. If my strict rules and pins can all be kept, every best answer for the tables reads back as a setting that keeps them, and no setting that keeps them has a better total. The tables' value there is the total, negated if I want the highest. That goes for a named problem, and for one that I put together from scores.
9. For any answer, however poor, the report is exactly true of the names that it lists. Those include every switch that I pinned on, and none that I pinned off. No pinned switch is in the tables.
10. An answer that lists a number twice never gets a report.
11. A switch, an objective or a rule that's refused leaves the problem as it was. A prepared problem never changes, whether I pin it or change the problem that it came from.
12. Where pinning switches one by one succeeds, pinning them in one call gives identical tables and reports.
13. No input makes a call panic or run forever, though one can use up my memory.

## Other rules that a user would notice
- A penalty for a count, a target or a limit is refused as too large if the amount can be more than about 3 billion from the target or limit, and sooner if it has many switches. The same goes for a priced rule, and sooner at a higher price. The size of the target or limit itself doesn't matter.
- A limit that the amount's bounds always keep is the zero score, so it's never too large, at any price. It takes no slack switches, and nor does a limit that's refused.
- A penalty or a priced rule that can't be kept isn't an error, unless it's so far from being kept that it's too large.
- Reduction replaces the pair that's in the most long terms first, and the lowest pair in a tie. It looks at only the first 12 switches of a term at a time, and doesn't promise the fewest helpers.
- A helper's penalty is 1 more than the larger of the positive and the negative weights that it carries, each summed.
- A new problem asks for the lowest of the objective 0, and a later objective replaces an earlier one.
- Names are compared exactly, so "a", "A" and " a" are three names, and a space isn't an empty one.
- A strict rule's coarsest unit is the greatest common divisor of its amount's weights, apart from the constant.
- A rule that's too large is refused when the problem is prepared or pinned, and not when it's added. The refusal names the first rule that's too large with nothing else in the problem. Failing that, and if the objective fits by itself, it names the first strict rule that's too large at the weight that the objective alone calls for.
- A report that's refused for a miss of more than 2^63 - 1 names the rule.
- A switch that was fixed as evident, or that nothing depends on, can be pinned either way. A pin can also bring back into the tables a switch that had been fixed.
- A pin can be too large because it brings back long terms with weights near the limit, or because the old tables only fit when some penalties canceled each other.
- A list of pins with an unknown or reversed switch is refused for that, even if its tables would be too large as well.
