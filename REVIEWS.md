# Reviews

## 2027-01-09, at ddfa0b2 (after pins)
I found no wrong table or report, and no panic. There's one small bug, in an error's wording.

### What I tried
- 74,000 random problems of up to 7 switches, with 186,000 pins, against a separate model that tries every setting. They had many ties, long terms, units up to 10^15 and rules that can't be kept. I compared best answers, reports on poor ones, numbering, and repeated, reversed and reordered pins.
- Pins in problems scaled to the largest size that prepares. In plain budgets, no pin made the tables' weights add up to more.
- Times for budgets, assignment grids, rules on pairs, 100,000 rules in a chain or on one hub, nested long terms and far-apart switch numbers.
- Odd names, an empty problem, the README's examples, the demo and slow/add_to_project.sh.

### Bugs
1. **Minor: a strict rule isn't named when the objective is exactly at the limit.** The switches are a, b and c. I want the lowest of (2^63 - 1) × a, and the strict rule "apart" is that b and c differ.
   - Right: `prepare` fails with `rule_too_large("apart")`. The objective prepares by itself, and TICKET.md and NOTES.md say that a strict rule is then named if it's too large at the weight that the objective calls for.
   - Seen: `too_large`, "the problem as a whole is too large for 64 bits". With 2^63 - 2, "apart" is named.

### For the owner to decide
These are gaps that the README, the notes or a claim already leave. Each could hurt a user, and the likeliest come first.

1. **Many pins take minutes.** Each pin prepares again, and no call takes several. In a budget of 1,000 projects, pinning 200 off took 78 s, where 200 strict rules and one `prepare` took 0.6 s. In an 80 by 80 assignment, 400 pins took 208 s against 0.6 s.
2. **Pins that are just over a budget turn everything on.** This is the open question in NOTES.md. Of 30 projects that are all worth having, two cost 60 and 41, the rest cost 20, and the strict limit is 100. With those two pinned on, the only answer has all 30 and misses by 561, where it could miss by 1.
3. **A strict rule that can't be kept, but not plainly, can break the others.** I want the most of a, b, c and d on. The strict rule "spend" is that 4a + 3b + 8c + 10d is exactly 10, and another says that c is off. With d pinned off, the best answer is b and c, which breaks both, though the second could be kept. The report does say so.
4. **Ordinary sums of money are refused as too large.** So it was with 30 projects whose costs and worths are about 50,000 each, and not round, under a strict limit of 500,000. So it was too with 40 projects, where project i costs 5,000 × i and is worth 7,000 × i + 1, under a strict limit of 1,000,000, once I added a limit of 800,000 at price 1. That error names no rule.
5. **A pin that makes the strict rules impossible can be refused,** though the ticket says that it isn't an error. I want the lowest of 10^12 × b. Strictly, 302b + 901abc is exactly 302, and 101a + 601c - 699bc is at most 0. That prepares, with tables at a thirtieth of the limit, but pinning a on fails with `too_large`. The strict rule that a is on prepares in its place.
6. **`all_of` can use up memory sooner than the README's "about 20".** Take n `implies` on separate switches, and then `all_on` of all their first switches. The result is one term. For n = 15 it took 11 s, and for 17 it used up 23 GB. With the `all_on` first, it takes under 1 ms.
7. **A pin can make tables unsafe for floats.** For the lowest of 2^53 × a + (2^51 + 1) × a × (b + c - 2bc), they're safe until a is pinned on. `is_safe_for_floats` tells the truth, if it's asked again.
