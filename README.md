# scores

This Stet package helps you choose which yes-no switches to turn on, such as which projects to fund within a budget. You state the problem by name, and the package turns it into tables of whole numbers (a QUBO) for an outside optimizer. It then tells you what the optimizer's answer means. It has no optimizer of its own.

Add it to your project with `stet add PATH/TO/THIS/FOLDER local/scores`.

## Solving a problem
This program states a problem, prepares its tables, finds their best answer and prints a report on it.

```stet
import local/scores { Score, Switch }
import local/scores/conditions { is_off }
import local/scores/pairs { Tables }
import local/scores/problems { Problem }

fn main() {
  var problem = Problem()
  roof = problem.add_switch("roof")
  porch = problem.add_switch("porch")
  shed = problem.add_switch("shed")
  problem.maximize(Score.weighted([(roof, 4), (porch, 6), (shed, 5)]))

  cost = Score.weighted([(roof, 3000), (porch, 5000), (shed, 4000)])
  problem.add_rule("budget", :at_most(cost, 7500))
  problem.add_rule("keep the lawn", :holds(is_off(shed)), price: 2)

  prepared = problem.prepare()
  tables = prepared.tables()
  Console.print("{tables.switch_count} switches, and the constant {tables.constant}")
  Console.print("{tables.singles.size} singles, such as {tables.singles[0]}")
  Console.print("{tables.pairs.size} pairs, such as {tables.pairs[0]}")

  answer = best_answer(tables)
  Console.print("the answer {answer} has the value {value_of(tables, answer)}")
  Console.print("{prepared.report(answer)}")
}

// This is the value that an optimizer makes as low as it can.
fn value_of(tables: Tables, on: [Switch]) -> Int {
  singles = tables.singles.filter(single => on.has(single.switch))
  pairs = tables.pairs.filter(pair => on.has(pair.first) and on.has(pair.second))
  tables.constant + singles.sum(single => single.weight) + pairs.sum(pair => pair.weight)
}

// This stands in for a real optimizer, by trying every answer.
fn best_answer(tables: Tables) -> List<Switch> {
  var answers: List<List<Switch>> = [[]]
  for switch in 0..tables.switch_count { answers.append(answers.map(on => on + [switch])) }
  answers.min_by(on => value_of(tables, on)) else panic("there's always an answer")
}
```
It prints:
```
6 switches, and the constant 686
6 singles, such as Single { switch: 0, weight: -466 }
15 pairs, such as Pair { first: 0, second: 1, weight: 420 }
the answer [0, 2] has the value -7
on: roof, shed
objective: 9
total: 7
strict rules: kept
broken: "keep the lawn", missed by 1
```

demo/main.stet is a larger example, which packs for a hike. Build it with `stet build demo/main.stet -o tmp/demo`.

### State the problem
You can add a switch at any time, and `add_switch` returns its number, counting from 0. A *score* is a whole number that depends on which switches are on, and `minimize` or `maximize` makes one the objective.

A rule is `:holds(condition)`, `:at_most(amount, number)`, `:at_least(amount, number)` or `:exactly(amount, number)`, where an amount is any score. A broken condition's *miss* is 1, and a broken amount's is its distance from the number. A rule is *strict*, and has to be kept, unless you give it a price. Then it may be broken, and charges price × miss × miss. The *total* is the objective plus the charges, or minus them if you want the highest.

A rule that can't be kept isn't an error, even if your pins are the cause. If it's strict, and its amount's bounds or units plainly rule it out, it's left out of the tables and every report lists it as broken. To come as close to it as you can, give it a price.

### Hand over the tables
`prepare` works out the tables. The optimizer always has to minimize their value, even if you want the highest objective. That value is the sum of three parts:

| Field | What it adds to the value |
|-|-|
| `constant` | It's always added. Most optimizers don't take a constant, so add it to the value that they report. |
| `singles` | Each adds its `weight` when its `switch` is on. |
| `pairs` | Each adds its `weight` when both its `first` and its `second` switch are on. `first` is the lower of the two. |

The tables have their own numbers for switches, which run from 0 to just below `switch_count` without gaps. Your switches come first, and `name_of` gives their names, but those whose best setting is evident are *fixed* and left out. Then come extra switches, which are *slack* for the limits and *helpers* for terms of three or more switches.

An optimizer that uses floats is only exact up to 2^53, so ask `tables.is_safe_for_floats()` before you use one.

### Read the report
`report` takes any answer, as a list of the tables' switches that are on, once each. It gives `on`, `objective`, `total`, `keeps_strict_rules` and `broken`, going by your named switches alone. Always look at `keeps_strict_rules`, since an optimizer's answer may be poor.

Many optimizers give a 0 or a 1 for each switch instead, which you have to convert. Add these lines to the end of `main` in the program above:

```stet
  bits = [1, 0, 1, 0, 0, 0]
  var converted = List<Switch>()
  for switch, bit in bits {
    if bit == 1 { converted.push(switch) }
  }

  Console.print("{prepared.report(converted).on}")  // ["roof", "shed"]
```

If you forget, `report` usually refuses the 0s and 1s, because they repeat a number. But **the mistake can go unseen when the tables have only one or two switches,** as they may after fixing or pinning: `[1, 0]` is read as switches 1 and 0, both on. Only `report` looks for repeats. Everywhere else, a switch that's listed twice counts once.

### Pin a switch if plans change
`pin` sets a switch on (`true`) or off (`false`) and takes it out of the tables, so that no optimizer can get it wrong. `pin_all` does that for a list. These lines go at the end of the same `main`:

```stet
  signed = prepared.pin("porch", true)
  Console.print("{signed.report(best_answer(signed.tables())).on}")  // ["porch"]

  shed_only = prepared.pin_all([("roof", false), ("porch", false)])
  Console.print("{shed_only.report(best_answer(shed_only.tables())).on}")  // ["shed"]
```

You get a new prepared problem, and the old one doesn't change. Its switches are numbered afresh, so ask its own `name_of` and `report` about its answers. **A pin can make safe tables unsafe for floats,** so ask that again too.

A pin binds as a strict rule does, but is never listed as broken. The objective, the total and each miss still count the pinned switch.

### If a call is refused
A call that's refused fails with a `ProblemError`, which names the culprit if there is one, and changes nothing.

Nothing is ever rounded, so a problem can be too large for 64 bits. A strict rule is measured in its coarsest units, so round thousands cost nothing. But a priced rule stays in your units, and strict rules have to outweigh the objective and all the charges together. So if a problem is too large, look for a priced rule with large numbers, or a strict one whose weights have no large common factor. Near the limit, a pin's tables can be too large even though the old ones fit.

## Working with scores yourself
A problem is made from calls that you can also make yourself. This program builds a score from weights, a condition and a penalty, fixes the switches whose best setting is evident, and reduces the rest to pairs.

```stet
import local/scores { Score }
import local/scores/conditions { all_on }
import local/scores/fixing { fix_evident }
import local/scores/pairs { reduce }
import local/scores/penalties { count, exactly_one, strict_weight }

fn main() {
  // Switches 0 to 3 each have a cost, and there's a discount for having 1, 2 and 3 together.
  cost = Score.weighted([(0, 3), (1, 4), (2, 1), (3, -2)]).plus(all_on([1, 2, 3]).worth(-5))
  Console.print("{cost}")  // 3*x0 + 4*x1 + x2 - 2*x3 - 5*x1*x2*x3
  Console.print("{cost.flip_effect(2, [1, 3])}")  // -4

  score = cost.plus(exactly_one([0, 1]).scaled(strict_weight(cost)))
  fixing = fix_evident(score)
  Console.print("{fixing.rest}")  // 14 - 13*x0 - 12*x1 + x2 + 32*x0*x1 - 5*x1*x2

  // The best answer for `reduction.tables()` is that 1 and 2 are on.
  reduction = reduce(fixing.rest, 4)
  best = fixing.complete(reduction.without_helpers([1, 2]))
  Console.print("{best} costs {cost.value(best)}")  // [1, 2, 3] costs -2

  setting = Set.of(best)
  Console.print("{count([0, 1]).value_in(setting)}")  // 1
  Console.print("{all_on([1, 2]).holds_in(setting)}")  // true
}
```

- A switch is a number from 0, and a *setting* is a `List<Switch>` of those that are on.
- Lower is better. To look for the highest value, use `negated()` before you add penalties, fix or reduce.
- A call fails with `TooLarge` if the sizes of a score's weights would add up to more than 2^63 - 1. A limit's penalty is a square, which the strict weight then multiplies, so use the coarsest units that you can.
- You say how many switches you have, and new ones are numbered from there. Keep a `var switch_count: Size`, let `at_most` and `at_least` raise it, and pass it to `reduce` last.
- `without_helpers` leaves the limits' slack switches in an answer, so skip the numbers past your own. An optimizer may keep a limit and still set its slack wrongly, so test the amount and not the penalty.

| Module | What it has |
|-|-|
| `scores/problems` | `Problem`, with `add_switch`, `minimize`, `maximize`, `add_rule` and `prepare`, whose result has `tables`, `name_of`, `report`, `pin` and `pin_all`. |
| `scores` | `Score.of`, `zero`, `constant` and `weighted` make a score. `add`, `plus`, `minus`, `negated`, `scaled`, `times`, `substitute` and `given` work out another. `value`, `flip_effect`, `flip_effects`, `bounds`, `terms`, `switches`, `degree` and `==` read one. |
| `scores/conditions` | `is_on`, `is_off`, `all_on`, `constant`, `opposite`, `both`, `either`, `differ`, `agree`, `implies`, `all_of` and `any_of`. A condition's `worth(weight)` is a score, and `holds` tests it. |
| `scores/penalties` | `exactly_one`, `at_most_one`, `exactly`, `equal_to`, `at_most`, `at_least` and `unless`. `count` makes an amount for them, and `strict_weight` says how heavy they have to be. |
| `scores/fixing` | `fix_evident`, whose result has `fixed`, `rest` and `complete`. |
| `scores/pairs` | `reduce`, whose result has `score`, `tables`, `helpers`, `with_helpers` and `without_helpers`. |

## Time and memory
On a million random terms of one to four switches each, bench/main.stet took 0.3 s to add them up, 1.5 s to fix switches and 5 s to reduce them, in 700 MB. Fixing one term of a million switches took 1.3 s. A problem with 100,000 switches and 200,000 short rules took 4.4 s to prepare, and 30 ms to report on. Some things cost much more.

**Each `pin` takes about as long as `prepare`.** So does a whole list, so use `pin_all` for several.

**Each `substitute` goes through the whole score.** Substituting for each of 20,000 switches in a score of 80,000 pairs took 155 s, where building the result a term at a time took 0.1 s.

**`value`, `holds`, `flip_effect` and `flip_effects` go through the whole setting,** which can add up to minutes over many scores. Make the setting a `Set<Switch>` once, and use `value_in`, `holds_in`, `flip_effect_in` and `flip_effects_in`, which only go through the terms.

**Some conditions have a great many terms.** `any_of` n switches has 2^n - 1, and `all_of` n `is_off`s has 2^n, so past about 20 they will use up your memory. So will `all_of` 17 `implies` on separate switches. To require one of many, use the rule `:at_least(count(switches), 1)` or the penalty `at_least`.

**A wide rule costs the square of its width.** A count, a target or a limit makes a pair of every two of its switches. So twice the switches take four times the memory, and four to six times as long. bench/growth.stet measured `prepare` with one such rule:

| Switches | Pairs | Time | Peak memory |
|-:|-:|-:|-:|
| 750 | 290,000 | 0.4 s | 120 MB |
| 1,500 | 1.1 million | 1.8 s | 480 MB |
| 3,000 | 4.5 million | 10 s | 1.8 GB |
| 6,000 | 18 million | 48 s | 6.9 GB |

**Long terms are much slower to reduce than short ones,** whether you call `reduce` or `prepare` does. The time grows somewhat faster than the number of terms. It grows faster than the square of their length up to about 25 switches, and after that, twice the length takes about 2.5 times as long. For a very long term it's the square again, which is about 4 s for one of 100,000 switches. The same program measured random terms on 1,000 switches:

| Terms | Switches in each | Time | Peak memory |
|-:|-:|-:|-:|
| 4,000 | 4 | 0.02 s | 14 MB |
| 4,000 | 12 | 0.8 s | 60 MB |
| 4,000 | 25 | 6 s | 120 MB |
| 4,000 | 50 | 15 s | 180 MB |
| 4,000 | 100 | 37 s | 320 MB |
| 16,000 | 50 | 95 s | 660 MB |
| 100,000 | 10 | 31 s | 520 MB |

## What's proved
Stet's compiler has checked these promises for every possible input. If your strict rules can all be kept, and the optimizer finds the lowest value in the tables, then you get the best choice that keeps them. However badly the optimizer does, the report tells the truth about the choice that it lists. No number is ever rounded, and no call crashes or runs forever, though one can be slow or run out of memory.

### Problems and pins
- If some setting keeps all the strict rules and pins, then so does every answer with the lowest value, and no such setting has a better total. That value is the answer's total, negated if you want the highest. If no setting keeps them all, the lowest answer may even break a strict rule that could have been kept.
- A report is exactly true of the names that it lists, and has names and broken rules in the order that you added them. It lists every switch that's pinned on, and none that's pinned off.
- A switch, an objective or a rule is stored as you gave it. It's refused just when its name is empty or taken, its price is below 1, or it uses a switch that hasn't been added.
- Pinning adds just your pins, takes their switches out of the tables, and works those out at most once. With no new pin, it gives an identical prepared problem.
- A list of pins is refused whole, with the name of its first switch that's unknown or pinned the other way, already or earlier in the list. One pin is a list of one. Any other refusal says that something is too large.
- An answer is refused if it has a number that the tables lack, or else if it repeats one, so three or more 0s and 1s never get a report. Any other answer is refused only if a miss or the total doesn't fit in an Int.
- `is_safe_for_floats` is true exactly when the sizes of the weights and the constant add up to no more than the limit for floats.

### Scores
These hold whenever the call succeeds.
- Arithmetic, substitution and the effects of flips are exact, whether the setting is a list or a set. An `add` that fails changes nothing.
- Two scores are `==` exactly when they agree on every setting, and then `terms()` lists identical terms. `switches()` and `flip_effects` list just the switches that can change the value, in order.
- A condition is 1 when it holds, and otherwise 0.
- A penalty is 0 when its rule is kept, and at least 1 when it's broken. For a count, a target or a limit it's the square of the distance, though a limit's can be more if its slack is set wrongly. For `at_most_one` it's the number of pairs that are on.
- `strict_weight` is more than the gap between any two values of the score.
- `fix_evident` keeps the score's lowest value, and puts each of its switches in either `fixed` or `rest`. It leaves no switch whose own terms show, by their signs and sizes, that one setting is never worse.
- After reduction, no term has more than two switches. The helpers that `with_helpers` picks give exactly the original score, and any others give more. The tables have the reduced score's values, and their entries are in order, with no repeats and no switch as high as `switch_count`.
- The steps work together, as proved.stet shows. Add any limits, and other penalties that are never negative, to an objective at its strict weight, all on your own switches, and then fix and reduce. If those rules can all be kept, the lowest answer reads back as a setting that keeps them, with the lowest objective.

### When a call on scores has to succeed
A score's *magnitude* is the sum of the sizes of its weights, and its *spread* is the same without the constant. A number *fits* if an Int can hold it.

| Call | It succeeds |
|-|-|
| `constant`, `of`, `weighted`, `add`, `plus`, `minus`, `scaled`, `times`, `substitute`, `worth` | whenever its result's magnitude fits |
| `opposite`, `unless`, `both`, `either`, `differ`, `agree`, `implies`, `all_of`, `any_of` | if the bound in its claim fits, which is about the magnitude that the result would have if no terms merged |
| `equal_to` | whenever the magnitudes of the amount minus the target, and of its square, both fit |
| `count` | always |
| `exactly`, `exactly_one`, `at_most_one` | if the number of switches, plus the size of any wanted count, is at most `penalties.largest_root`, which is 3,037,000,499 |
| `at_most`, `at_least` | if twice the amount's spread, plus the distance from its constant to the limit, is at most that too |
| `strict_weight` | whenever the spread plus 1 fits, which is its result |
| `reduce` | if the magnitude still fits after adding 8 × (the size of its weight + 1) × (its switches - 2) for each term of three or more switches |

`at_most`, `at_least` and `reduce` also refuse a score with a switch at or above the count that you give. They need numbers left below 2^56 for new switches too: 63 for a limit, and for `reduce`, one for each switch of a term past its second.

### Proving your own code
To prove that your own code can't crash or run forever either, write `must terminate` in its file and `claim never panics` on its functions, as slow/add_to_project.sh does. Stet accepts this package's calls under `must only panic explicitly`, but not under `must not panic`.

## What's only tested
The tests mostly compare the package with a plain model that tries every setting of a few switches, with weights of every size. These things are tested but not proved:
- A problem is prepared, and a pin is accepted, unless it's too large, even if the strict rules can't be kept. A refusal names the culprit that NOTES.md says.
- A list of pins gives the same tables and reports as those pins one by one, and is too large only if its final tables are. The order of pins makes no difference.
- A problem's tables have no gaps, your unfixed switches come first, and `name_of` agrees with the report. A switch that nothing depends on is off unless it's pinned on.
- A strict rule gives the same tables in any units, and doesn't pull the answer toward it if it plainly can't be kept.
- If penalties can't all be 0, fixing and reduction still give an answer, and the penalties show that it breaks a rule.
- A limit takes about as many slack switches as its range has bits, and isn't refused for the size of a constant that's near it.
- `reduce` is refused only if its answer doesn't fit. It picks its pairs and sets their penalties as NOTES.md says.
- A switch that's evidently as good either way is fixed off, and equal scores are fixed and reduced in the same way.
- Long terms don't slow fixing or `all_of`, and a large setting doesn't slow the calls that take it as a set.
- Scores, reports and errors print as they should.
