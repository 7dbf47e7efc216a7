# Reviews

## 2027-01-09, at ddfa0b2 (after pins)
I found no wrong table or report, and no panic. There's one small bug, in an error's wording.

### What I tried
- 74,000 random problems of up to 7 switches, with 186,000 pins, against a separate model that tries every setting. They had many ties, long terms, units up to 10^15 and rules that can't be kept. I compared best answers, reports on poor ones, numbering, and repeated, reversed and reordered pins.
- Pins in problems scaled to the largest size that prepares. In plain budgets, no pin made the tables' weights add up to more.
- Times for budgets, assignment grids, rules on pairs, 100,000 rules in a chain or on one hub, nested long terms and far-apart switch numbers.
- Odd names, an empty problem, the README's examples, the demo and slow/add_to_project.sh.

### Bugs
1. **Minor: a strict rule isn't named when the objective is exactly at the limit.** The switches are a, b and c. I want the lowest of (2^63 - 1) × a, and the strict rule "apart" is that b and c differ.
   - Right: `prepare` fails with `rule_too_large("apart")`. The objective prepares by itself, and TICKET.md and NOTES.md say that a strict rule is then named if it's too large at the weight that the objective calls for.
   - Seen: `too_large`, "the problem as a whole is too large for 64 bits". With 2^63 - 2, "apart" is named.

### For the owner to decide
These are gaps that the README, the notes or a claim already leave. Each could hurt a user, and the likeliest come first.

1. **Many pins take minutes.** Each pin prepares again, and no call takes several. In a budget of 1,000 projects, pinning 200 off took 78 s, where 200 strict rules and one `prepare` took 0.6 s. In an 80 by 80 assignment, 400 pins took 208 s against 0.6 s.
2. **Pins that are just over a budget turn everything on.** This is the open question in NOTES.md. Of 30 projects that are all worth having, two cost 60 and 41, the rest cost 20, and the strict limit is 100. With those two pinned on, the only answer has all 30 and misses by 561, where it could miss by 1.
3. **A strict rule that can't be kept, but not plainly, can break the others.** I want the most of a, b, c and d on. The strict rule "spend" is that 4a + 3b + 8c + 10d is exactly 10, and another says that c is off. With d pinned off, the best answer is b and c, which breaks both, though the second could be kept. The report does say so.
4. **Ordinary sums of money are refused as too large.** So it was with 30 projects whose costs and worths are about 50,000 each, and not round, under a strict limit of 500,000. So it was too with 40 projects, where project i costs 5,000 × i and is worth 7,000 × i + 1, under a strict limit of 1,000,000, once I added a limit of 800,000 at price 1. That error names no rule.
5. **A pin that makes the strict rules impossible can be refused,** though the ticket says that it isn't an error. I want the lowest of 10^12 × b. Strictly, 302b + 901abc is exactly 302, and 101a + 601c - 699bc is at most 0. That prepares, with tables at a thirtieth of the limit, but pinning a on fails with `too_large`. The strict rule that a is on prepares in its place.
6. **`all_of` can use up memory sooner than the README's "about 20".** Take n `implies` on separate switches, and then `all_on` of all their first switches. The result is one term. For n = 15 it took 11 s, and for 17 it used up 23 GB. With the `all_on` first, it takes under 1 ms.
7. **A pin can make tables unsafe for floats.** For the lowest of 2^53 × a + (2^51 + 1) × a × (b + c - 2bc), they're safe until a is pinned on. `is_safe_for_floats` tells the truth, if it's asked again.

## 2027-01-09, at 039deac (a second look, mostly at scores used directly)
I found no wrong score, table or report, and no panic. There's one bug, of speed. The code hasn't changed since the review above, so its findings still stand, and I didn't try them again.

### What I tried
All of it ran in other projects that got the package by `stet add`.
- 2 million chained calls on scores, conditions, penalties, fixing and reduction, against a separate model with unlimited integers. Weights went up to 2^63 and switch numbers up to 2^56. I compared terms, printing, slack and each refusal.
- 28,000 scores with long terms that nearly cancel, on up to 60 switches. I replayed each fixing, to see that every switch was evident at its turn and that ties were off, and redid a tenth of the reductions.
- 14,000 named problems of 20 to 80 switches, each built from a known best answer. I solved their tables exactly, with no pin, one and two, and checked their numbering and `name_of`.
- 164,000 problems near the 64-bit limit, to see that a refusal names the first rule that's too large alone, and that the order of rules doesn't decide whether there is one.
- An importer's `claim never panics` on 60 different calls, which was proved, and tables written as JSON.
- Times for wide rules, limits on pairs, 200,000 clauses, many long terms, and reading or changing many scores in a loop.

### Bugs
1. **Checking an answer with `value` or `holds` takes minutes, where a report takes milliseconds.** Make 150,000 amounts, `count([i, i + 1, i + 2])` for each i from 0, and a setting `on` of the 100,000 switches below 150,000 that aren't multiples of 3. Ask each whether `amount.value(on) <= 2`.
   - Right: a second or so at most, since each amount has three terms. The README tells those who work with scores to check an answer in just this way ("test the amount and not the penalty"), and times a problem of 200,000 short rules. With the same amounts as named rules, `report` checks the same setting in 12 ms.
   - Seen: 171 s. It's 71 s for 100,000 amounts, 4 s for 30,000 and 0.8 s for 10,000. `holds` on 100,000 conditions `implies(is_on(i), is_on(i + 1))` took 88 s. The answers that it counted were right.

### For the owner to decide
The likeliest to hurt come first.

1. **An answer given as 0s and 1s is misread without a warning.** Many optimizers answer that way, while `report` wants the numbers of the switches that are on, and lets them repeat. Take the ticket's case 1 before its pin. The best answer is `[1, 0, 1, 0, 0, 0]` in that form, which is a and c. Given that list, `report` says a and b, objective 10, with "budget" broken. With the limit 8,000, `[1, 0, 1, 1, 0, 0, 0]` is a and c too, and it says a and b with all rules kept, so nothing looks wrong.
2. **One wide rule takes gigabytes, and the README doesn't say so.** It recommends `:at_least(count(switches), 1)` to require one of many, as a way not to use up memory. That makes a pair of every two switches, as a budget does. For 3,000 switches, `prepare` took 11 s and 1.7 GB. For 6,000, it took 38 s and 6.6 GB, for 18 million pairs that take about 430 MB in the tables. At that rate 10,000 would need 18 GB, which I didn't run.
3. **Substituting for many switches takes minutes,** and no call takes several. In a score of 80,000 random pairs on 20,000 switches, `substitute(i, is_off(i))` for each switch took 155 s. Building that result a term at a time took 0.1 s.
4. **Reduction is much slower than the README's figure once terms are longer.** Its "million random terms" in 5 s have at most four switches each, which it doesn't say. On 1,000 switches, 100,000 random terms of about 10 took 29 s, and 16,000 terms of about 50 took 83 s.
5. **Names can make printed text misleading.** A report with "roof" and "porch" on prints the same first line as one with the single switch "roof, porch", though its `on` is right. And `Log.line("{e}")` shows a refusal as `"the rule \x22b\x22 is too large for 64 bits"`, though an error that ends `main` prints properly.
