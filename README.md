# scores

A Stet package for scores that depend on which yes-no switches are on. Build a score from weights, conditions and penalties, fix the switches whose best setting is evident, and reduce the rest to pairs (a QUBO) for an outside optimizer. It has no optimizer of its own.

Add it to your project with `stet add PATH/TO/THIS/FOLDER local/scores`.

```stet
import local/scores { Score }
import local/scores/conditions { all_on }
import local/scores/fixing { fix_evident }
import local/scores/pairs { reduce }
import local/scores/penalties { exactly_one, strict_weight }

fn main() {
  // Switches 0 to 3 each have a cost, and there's a discount for having 1, 2 and 3 together.
  cost = Score.weighted([(0, 3), (1, 4), (2, 1), (3, -2)]).plus(all_on([1, 2, 3]).worth(-5))
  Console.print("{cost}")  // 3*x0 + 4*x1 + x2 - 2*x3 - 5*x1*x2*x3
  Console.print("{cost.flip_effect(2, [1, 3])}")  // -4

  score = cost.plus(exactly_one([0, 1]).scaled(strict_weight(cost)))
  fixing = fix_evident(score)
  Console.print("{fixing.rest}")  // 14 - 13*x0 - 12*x1 + x2 + 32*x0*x1 - 5*x1*x2

  // Give `reduction.tables()` to an optimizer. Here it would answer that 1 and 2 are on.
  reduction = reduce(fixing.rest, 4)
  best = fixing.complete(reduction.without_helpers([1, 2]))
  Console.print("{best} costs {cost.value(best)}")  // [1, 2, 3] costs -2
}
```

demo/main.stet packs for a hike, with a weight limit and a helper switch. Build it with `stet build demo/main.stet -o tmp/demo`.

## Using it
- **A switch is a number** from 0, and a list of them is a `List<Switch>`. A setting is the list of the switches that are on.
- **Lower is better.** To look for the highest value, use `negated()` before you add penalties, fix or reduce.
- **Weights are exact.** A call fails with `TooLarge` if the sizes of a score's weights would add up to more than 2^63 - 1.
- **You say how many switches you have,** and new ones are numbered from there. Keep a `var switch_count: Size`, let `at_most` and `at_least` raise it, and pass it to `reduce` last.

| Module | What it has |
|-|-|
| `scores` | `Score.of`, `zero`, `constant` and `weighted` make a score. `add`, `plus`, `minus`, `negated`, `scaled`, `times`, `substitute` and `given` work out another. `value`, `flip_effect`, `flip_effects`, `bounds`, `terms`, `switches`, `degree` and `==` read one. |
| `scores/conditions` | `is_on`, `is_off`, `all_on`, `constant`, `opposite`, `both`, `either`, `differ`, `agree`, `implies`, `all_of` and `any_of`. A condition's `worth(weight)` is a score. |
| `scores/penalties` | `exactly_one`, `at_most_one`, `exactly`, `equal_to`, `at_most`, `at_least` and `unless`. `count` makes an amount for them, and `strict_weight` says how heavy they have to be. |
| `scores/fixing` | `fix_evident`, whose result has `fixed`, `rest` and `complete`. |
| `scores/pairs` | `reduce`, whose result has `score`, `tables`, `helpers`, `with_helpers` and `without_helpers`. |

Some conditions have no short polynomial. `any_of` n switches has 2^n - 1 terms, so past about 20 it will use up your memory. To require one of many, use `at_least(count(switches), 1, edit switch_count)`, which stays in pairs.

On a million random terms, bench/main.stet took 0.3 s to add them up, 1.5 s to fix switches and 5 s to reduce them, in 650 MB. Fixing takes time as the square of a term's length, which is about a second for one term of 10,000 switches.

## What's proved
These hold for all scores and settings, whenever the call returns a result.
- Adding, subtracting, scaling, multiplying and substituting give exactly the values that they should. An `add` that fails changes nothing.
- Two scores are `==` exactly when they agree on every setting, and then `terms()` lists identical terms, which add up to the score.
- A condition is 1 when its logic says that it holds, and otherwise 0.
- A penalty is 0 when its rule is kept, and at least 1 when it's broken. For a limit, some setting of the slack switches makes a kept rule 0, and none makes a broken one 0. `strict_weight` is more than the gap between any two values of the score.
- The effect of a flip is the score after it minus the score before it.
- No setting gets worse when the fixed switches are put as `fix_evident` fixed them, so an optimum is kept. The rest has the values that the score has with those switches fixed.
- After reduction, for each setting of your switches, the helpers that `with_helpers` picks give exactly the original score, and any other setting of the helpers gives more. The tables have the same values as the reduced score.

## What's only checked or tested
That a reduced score has no term of three or more switches is checked on every call. That nothing overflows along the way is checked as the code runs.

The rest is tested, mostly against a plain model that tries every setting of a few switches:
- that fixing finds every evident switch, and that fixing and reduction finish;
- that `TooLarge` comes only when it should, apart from simple bounds that are proved for `of`, `add`, `scaled` and `times`;
- exactly how much a broken counting rule or limit costs;
- how helpers are shared, and that equal scores are fixed and reduced in the same way;
- `switches`, `degree` and printing.
