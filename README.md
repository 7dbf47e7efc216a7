# scores

A Stet package for choosing which yes-no switches to turn on. State a problem by name, prepare it in one call as tables (a QUBO) for an outside optimizer, and get a report on any answer. It has no optimizer of its own.

Add it to your project with `stet add PATH/TO/THIS/FOLDER local/scores`.

```stet
import local/scores { Score, Switch }
import local/scores/conditions { is_off }
import local/scores/problems { Problem }

fn main() {
  var problem = Problem()
  roof = problem.add_switch("roof")
  porch = problem.add_switch("porch")
  shed = problem.add_switch("shed")
  problem.maximize(Score.weighted([(roof, 4), (porch, 6), (shed, 5)]))

  cost = Score.weighted([(roof, 3000), (porch, 5000), (shed, 4000)])
  problem.add_rule("budget", :at_most(cost, 7500))
  problem.add_rule("keep the lawn", :holds(is_off(shed)), price: 2)

  // Give `prepared.tables()` to an optimizer to minimize. Say it answers that 0 and 2 are on.
  prepared = problem.prepare()
  Console.print("{prepared.report([0, 2])}")
}
```
```
on: roof, shed
objective: 9
total: 7
strict rules: kept
broken: "keep the lawn", missed by 1
```

demo/main.stet packs for a hike, with strict rules and a priced one. Build it with `stet build demo/main.stet -o tmp/demo`.

## Stating a problem
- **Add switches by name,** at any time. `add_switch` returns numbers from 0, for use in scores and conditions. `minimize` or `maximize` sets the objective, which is a score.
- **A rule** is `:holds(condition)`, `:at_most(amount, number)`, `:at_least(amount, number)` or `:exactly(amount, number)`, where an amount is any score. A kept rule's *miss* is 0, a broken condition's is 1, and a broken amount's is its distance from the number.
- **A rule is strict unless it has a price.** Then it charges price × miss × miss. The *total* is the objective plus the charges, or minus them if you want the highest.
- **`prepare` gives tables to minimize,** whichever way you want the objective. Their switches are numbered from 0 without gaps. Your unfixed ones come first, and `name_of` says which they are. If your optimizer uses floats, ask `tables().is_safe_for_floats()` first.
- **`report` takes any answer,** as a list of the tables' switches that are on, once each. It gives `on`, `objective`, `total`, `keeps_strict_rules` and `broken`, by your named switches alone. Look at `keeps_strict_rules`, since an optimizer's answer may be poor, and rules that can't be kept aren't an error.
- **A strict rule that plainly can't be kept doesn't pull the answer toward it.** If its amount's bounds or units rule it out, by themselves or with your pins, it's left out of the tables, and every report lists it as broken. To come as close as you can, give it a price.
- **What's refused** fails with a `ProblemError` that names the culprit, and changes nothing. Nothing is ever rounded. A strict rule is measured in its coarsest units, so round thousands cost nothing, but a priced rule stays in yours, and strict rules have to outweigh its charge. So if a problem is too large, look for a priced rule with large numbers, or a strict one whose weights have no large common factor.

## If your optimizer answers in 0s and 1s
Many optimizers give a 0 or a 1 for each switch. Turn that into a list of the switches that are on:

```stet
  bits = [1, 0, 1, 0, 0, 0]
  var answer = List<Switch>()
  for switch, bit in bits {
    if bit == 1 { answer.push(switch) }
  }

  Console.print("{prepared.report(answer).on}")  // ["roof", "shed"]
```

If you forget, `report` usually refuses the 0s and 1s, since it refuses any answer that lists a number twice. But **the mistake can go unseen when the tables have only one or two switches,** as they may after fixing or pinning: `[1, 0]` is read as switches 1 and 0, both on. Only `report` looks for repeats. Everywhere else, a switch that's listed twice counts once.

## Pinning a switch
If plans change after you've prepared them, `pin` sets a switch on (`true`) or off (`false`) and takes it out of the tables, so that no optimizer can get it wrong.

```stet
  // The porch is already signed for. Give `signed.tables()` to the optimizer instead.
  signed = prepared.pin("porch", true)
  Console.print("{signed.report([]).on}")  // ["porch"]
  no_more = signed.pin_all([("roof", false), ("shed", false)])
```

- **To pin several, use `pin_all`.** Each call of `pin` takes about as long as `prepare`, and so does a whole list. The tables and reports are the same as if you'd pinned them one by one. A switch that's listed twice the same way counts once, and an empty list changes nothing.
- **You get a new prepared problem,** and the old one doesn't change. The switches are numbered afresh, and more of them may drop out, so ask its own `name_of` and `report` about its answers.
- **A pin binds as a strict rule does,** but is never listed as broken. The objective, the total and each miss still count the pinned switch. Pins that make the strict rules impossible aren't an error.
- **A pin is refused** if the prepared problem lacks the switch, or you've pinned it the other way. Near the 64-bit limit, the new tables can also be too large, though the old ones fit.
- **A list is refused whole,** with the name of its first switch that's unknown or pinned the other way, already or earlier in the list. Whether it's too large goes by the final tables alone.

## Working with scores
A problem is made from calls that you can also make yourself. Build a score from weights, conditions and penalties, fix the switches whose best setting is evident, and reduce the rest to pairs.

```stet
import local/scores { Score }
import local/scores/conditions { all_on }
import local/scores/fixing { fix_evident }
import local/scores/pairs { reduce }
import local/scores/penalties { count, exactly_one, strict_weight }

fn main() {
  // Switches 0 to 3 each have a cost, and there's a discount for having 1, 2 and 3 together.
  cost = Score.weighted([(0, 3), (1, 4), (2, 1), (3, -2)]).plus(all_on([1, 2, 3]).worth(-5))
  Console.print("{cost}")  // 3*x0 + 4*x1 + x2 - 2*x3 - 5*x1*x2*x3
  Console.print("{cost.flip_effect(2, [1, 3])}")  // -4

  score = cost.plus(exactly_one([0, 1]).scaled(strict_weight(cost)))
  fixing = fix_evident(score)
  Console.print("{fixing.rest}")  // 14 - 13*x0 - 12*x1 + x2 + 32*x0*x1 - 5*x1*x2

  // Give `reduction.tables()` to an optimizer. Here it would answer that 1 and 2 are on.
  reduction = reduce(fixing.rest, 4)
  best = fixing.complete(reduction.without_helpers([1, 2]))
  Console.print("{best} costs {cost.value(best)}")  // [1, 2, 3] costs -2
}
```

- **A switch is a number** from 0, and a list of them is a `List<Switch>`. A setting is the list of the switches that are on.
- **Lower is better.** To look for the highest value, use `negated()` before you add penalties, fix or reduce.
- **Weights are exact.** A call fails with `TooLarge` if the sizes of a score's weights would add up to more than 2^63 - 1. A limit's penalty is a square, which the strict weight then multiplies, so use the coarsest units that you can. An optimizer that uses floats is only exact up to 2^53, which `is_safe_for_floats` tests.
- **You say how many switches you have,** and new ones are numbered from there. Keep a `var switch_count: Size`, let `at_most` and `at_least` raise it, and pass it to `reduce` last.
- **An answer still has the limits' slack switches,** since `without_helpers` only removes those of `reduce`. Skip the numbers past your own. If the optimizer isn't exact, it may keep a limit and still set its slack wrongly, so test the amount and not the penalty.
- **To check one setting against many scores, make it a set once.** `value`, `holds`, `flip_effect` and `flip_effects` go through the whole list on every call, which can add up to minutes. `value_in`, `holds_in`, `flip_effect_in` and `flip_effects_in` give the same answers for a `Set<Switch>`, and only go through the terms.

```stet
  setting = Set.of(best)
  for amount in [count([0, 1]), count([1, 2, 3])] {
    Console.print("{amount.value_in(setting)}")  // 1, then 3
  }

  Console.print("{all_on([1, 2]).holds_in(setting)}")  // true
```

| Module | What it has |
|-|-|
| `scores/problems` | `Problem`, with `add_switch`, `minimize`, `maximize`, `add_rule` and `prepare`, whose result has `tables`, `name_of`, `report`, `pin` and `pin_all`. |
| `scores` | `Score.of`, `zero`, `constant` and `weighted` make a score. `add`, `plus`, `minus`, `negated`, `scaled`, `times`, `substitute` and `given` work out another. `value`, `flip_effect`, `flip_effects`, `bounds`, `terms`, `switches`, `degree` and `==` read one, and the first three have `_in` forms for a set. |
| `scores/conditions` | `is_on`, `is_off`, `all_on`, `constant`, `opposite`, `both`, `either`, `differ`, `agree`, `implies`, `all_of` and `any_of`. A condition's `worth(weight)` is a score, and `holds` or `holds_in` tests it. |
| `scores/penalties` | `exactly_one`, `at_most_one`, `exactly`, `equal_to`, `at_most`, `at_least` and `unless`. `count` makes an amount for them, and `strict_weight` says how heavy they have to be. |
| `scores/fixing` | `fix_evident`, whose result has `fixed`, `rest` and `complete`. |
| `scores/pairs` | `reduce`, whose result has `score`, `tables`, `helpers`, `with_helpers` and `without_helpers`. Tables have `is_safe_for_floats`. |

## Time and memory
Some conditions have no short polynomial. `any_of` n switches has 2^n - 1 terms, and `all_of` n `is_off`s has 2^n, so past about 20 they will use up your memory. To require one of many, use the rule `:at_least(count(switches), 1)` or the penalty `at_least`. Those stay in pairs, but they aren't cheap for thousands of switches.

**A wide rule costs the square of its width.** A count, a target or a limit, such as a budget, makes a pair of every two of its switches. So twice the switches take four times the memory, and four to six times as long. This is `prepare` with that one rule:

| Switches | Pairs | Time | Peak memory |
|-:|-:|-:|-:|
| 750 | 290,000 | 0.4 s | 120 MB |
| 1,500 | 1.1 million | 1.8 s | 480 MB |
| 3,000 | 4.5 million | 10 s | 1.8 GB |
| 6,000 | 18 million | 48 s | 6.9 GB |

**Long terms are much slower to reduce than short ones,** whether you call `reduce` or `prepare` does. The time grows somewhat faster than the number of terms. It grows faster than the square of their length up to about 25 switches, and after that, twice the length takes about 2.5 times as long. These are random terms on 1,000 switches:

| Terms | Switches in each | Time | Peak memory |
|-:|-:|-:|-:|
| 4,000 | 4 | 0.02 s | 14 MB |
| 4,000 | 12 | 0.8 s | 60 MB |
| 4,000 | 25 | 6 s | 120 MB |
| 4,000 | 50 | 15 s | 180 MB |
| 4,000 | 100 | 37 s | 320 MB |
| 16,000 | 50 | 95 s | 660 MB |
| 100,000 | 10 | 31 s | 520 MB |

For a very long term, it's the square of the length again, which is about 4 s for one of 100,000 switches. bench/growth.stet measured both tables.

On a million random terms of one to four switches each, bench/main.stet took 0.3 s to add them up, 1.5 s to fix switches and 5 s to reduce them, in 700 MB. Fixing one term of a million switches took 1.3 s. A problem with 100,000 switches and 200,000 short rules took 4.4 s to prepare, about as long for each pin or list of pins, and 30 ms to report on.

## What's proved
### A named problem
A *best answer* is one with the lowest value in the tables. All of this holds with any number of pins, or none.
- A switch, an objective or a rule is refused just when its name is empty or taken, its price is below 1, or it uses a switch that hasn't been added. The problem is then unchanged. Otherwise it's stored as you gave it, and nothing else changes.
- For any answer, the report's objective, total, `keeps_strict_rules`, and broken rules with their misses are exactly true of the names that it lists. The names and the broken rules are in the order that you added them.
- An answer is refused if it has a number that the tables lack. Failing that, it's refused if it lists a number twice, with the first to come a second time. So three or more 0s and 1s never get a report. Any other answer is refused only if a miss or the total doesn't fit in an Int.
- If some setting keeps all the strict rules and pins, then so does every best answer, and no such setting has a better total. The answer's value in the tables is its total, negated if you want the highest.
- Tables are called safe for floats exactly when the sizes of their weights and constant add up to at most 2^53.

### Pins
- For any answer, the report lists every switch that's pinned on, and none that's pinned off. No switch in the tables stands for a pinned one.
- A pin keeps your switches, objective, rules and earlier pins. Pinning a switch the same way again gives an identical prepared problem.
- A pin never alters the prepared problem that it starts from. The compiler enforces that.
- A pin is refused, with the name, if the prepared problem lacks the switch or it's pinned the other way. Any other refusal says that something is too large.
- The same goes for a list of pins. It adds just those pins, and with no new one it gives an identical prepared problem. A refusal names the first switch that's unknown or pinned the other way, already or earlier in the list. The tables are worked out at most once.

### What those proofs leave out
- If the strict rules and pins can't all be kept, nothing is proved of which answer is best. It may even break a strict rule that could have been kept, to come closer on another. Its report is still true.
- It's only tested that `prepare`, `pin` and `pin_all` succeed unless something is too large. A pin can be too large even though the problem prepared.
- It's only tested that the tables' switches are numbered without gaps, and that `name_of` agrees with the report.

### Working with scores yourself
These hold for all scores and settings, whenever the call succeeds.
- Adding, subtracting, scaling, multiplying and substituting give exactly the values that they should. An `add` that fails changes nothing.
- Two scores are `==` exactly when they agree on every setting, and then `terms()` lists identical terms, which add up to the score. `switches()` lists just the switches that can change its value.
- A condition is 1 when its logic says that it holds, and otherwise 0.
- A penalty is 0 when its rule is kept, and at least 1 when it's broken. For a count, a target or a limit it's exactly the square of the distance, and for `at_most_one` the number of pairs that are on. A limit's penalty needs its slack switches at their best, and can be more if they aren't.
- A list and a set of the same switches give the same values, the same effects of flips and the same conditions that hold, whatever their order or repeats.
- `strict_weight` is more than the gap between any two values of the score.
- The effect of a flip is the score after it minus the score before it. `flip_effects` has an entry for each of the score's switches, in order, and no others.
- Setting switches the way that `fix_evident` fixed them never raises the score, so its lowest value is kept. `rest` is the score with those switches set, and each of the score's switches is either in `fixed` or in `rest`, with no others. No switch is left in `rest` whose own terms show, by their signs and sizes, that one setting is never worse.
- After reduction, no term has more than two switches. For each setting of your switches, the helpers that `with_helpers` picks give exactly the original score, and any other setting of the helpers gives more.
- A reduction's tables have the same values as the reduced score. Their switches are all below their `switch_count`, and their entries are in order, with no repeats.
- **The whole path,** in proved.stet. Take an objective, any number of upper and lower limits, and a sum of other penalties that's never negative, all on your own switches. Add the penalties at the strict weight, fix and reduce. If any setting keeps all the limits and makes that sum 0, then a best answer for the tables reads back as one of those, with the lowest objective.

### When a call has to succeed
A score's *magnitude* is the sum of the sizes of its weights, and its *spread* is the same without the constant. A number *fits* if it's at most 2^63 - 1.

This table says when a call won't be refused. It can still use up your memory if it makes many terms, as `all_of` does with 17 `implies` on separate switches.

| Call | Succeeds |
|-|-|
| `constant`, `of`, `weighted`, `add`, `plus`, `minus`, `scaled`, `times`, `substitute`, `worth` | whenever its result's magnitude fits |
| `opposite`, `unless`, `both`, `either`, `differ`, `agree`, `implies`, `all_of`, `any_of` | if the bound in its claim fits. That's about the magnitude that the result would have if no terms merged, such as 2^n - 1 for `any_of` n switches |
| `equal_to` | whenever the magnitudes of the amount minus the target, and of its square, both fit |
| `count` | always |
| `exactly`, `exactly_one`, `at_most_one` | if the number of switches, plus the size of any wanted count, is at most 3,037,000,499 |
| `at_most`, `at_least` | if twice the amount's spread, plus the distance from its constant to the limit, is at most 3,037,000,499 |
| `strict_weight` | whenever the spread plus 1 fits, which is its result |
| `reduce` | if the magnitude still fits after adding 8 × (the size of its weight + 1) × (its switches - 2) for each term of three or more switches |

`at_most`, `at_least` and `reduce` also refuse a score with a switch at or above the count that you give. They need numbers left below 2^56 for new switches too: 63 for a limit, and for `reduce`, one for each switch of a term past its second.

### No panics, and no endless loops
No input makes a call panic or overflow, and every call ends. That leaves out running out of memory, and doesn't say how long a call takes.

To have the same proved of your own code, write `must terminate` in its file and `claim never panics` on its functions, as slow/add_to_project.sh does. Stet accepts these calls under `must only panic explicitly`, but not under `must not panic`.

## What's only tested
The tests mostly compare with a plain model that tries every setting of a few switches, with weights of every size. They cover:
- that a problem is prepared unless it's too large, even if its rules can't be kept, and which culprit a refusal names;
- that a pin is accepted unless the new tables are too large, even if it makes the strict rules impossible, and that the order of pins makes no difference;
- that a list of pins gives the same tables and reports as those pins one by one, and is too large only if its final tables are;
- that a strict rule gives the same tables in any units, and doesn't pull the answer if it plainly can't be kept;
- that a problem's tables have no gaps, with or without pins, that your unfixed switches come first, what `name_of` says, and that a switch which nothing depends on is off unless it's pinned on;
- that `reduce` is refused only if its answer doesn't fit, and that a limit isn't refused for the size of a constant that's near it;
- how many slack switches a limit takes;
- the whole path with rules that can't all be kept;
- that a switch which is evidently as good either way is fixed off, and that long terms don't slow fixing or `all_of`;
- that a large setting doesn't slow the calls that take it as a set;
- which pairs get helpers, and exactly what their penalties are;
- that equal scores are fixed and reduced in the same way;
- printing.

The gate doesn't run slow/add_to_project.sh, so run it after you change a proof. It checks that `stet add` can prove the package without the saved proofs in proofs/found/, and reports no unproved guard or loop.
