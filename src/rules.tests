import ../conditions { constant }
import ../scores { Term }
import ../tests/helpers/model { SmallTerm, SmallWeight, few, numbers, plain_value, settings }
import ../tests/helpers/model { subsets, term, terms_of }

type Comparison = at_most | at_least | exactly
type ShortScore = List<SmallTerm> where it.size <= 4
type Factor = Int where 1 <= it <= 1_000_000_000_000

fn rule(comparison: Comparison, terms: [Term], number: Int, price: Price? = none) -> Rule {
  amount = Score.of(terms)
  demand: Demand = match comparison {
    :at_most => :at_most(amount, number)
    :at_least => :at_least(amount, number)
    :exactly => :exactly(amount, number)
  }

  Rule { name: "rule", demand, price }
}

fn plain_miss(comparison: Comparison, amount: Int, number: Int) -> Int {
  is_kept = match comparison {
    :at_most => amount <= number
    :at_least => amount >= number
    :exactly => amount == number
  }

  if is_kept { 0 } else { (amount - number).abs() }
}

fn penalty_of(rule: Rule) -> (Score, Size) {
  var switch_count: Size = few
  penalty = rule.penalty(edit switch_count)
  (penalty, switch_count)
}

// The least that each setting can be charged, by the best choice of slack.
fn least_costs(rule: Rule) -> List<Int?> {
  (penalty, switch_count) = penalty_of(rule)
  slack = subsets(numbers(few, switch_count))
  settings().map(on => slack.map(choice => penalty.value(on + choice)).min())
}

fn scaled(terms: [Term], factor: Int) -> List<Term> {
  terms.map(each => term(each.weight * factor, each.switches))
}

test "a priced rule charges its price times the square of its miss, in the user's units" (
  comparison: Comparison,
  small: ShortScore,
  number: SmallWeight,
) {
  terms = scaled(terms_of(small), 2)
  costs = least_costs(rule(comparison, terms, number, price: 7))
  for at, on in settings() {
    expect costs[at] == 7 * plain_miss(comparison, plain_value(terms, on), number).pow(2)
  }
}

test "a strict rule is obeyed exactly, even if its number falls between whole units" {
  comparison = each(Comparison.all)
  number = each(-12..=19)
  terms = [term(1, []), term(6, [0]), term(-9, [1]), term(3, [2]), term(6, [2, 3])]
  is_kept = settings().map(on => plain_miss(comparison, plain_value(terms, on), number) == 0)
  is_free = least_costs(rule(comparison, terms, number)).map(cost => cost == 0)
  expect is_free == is_kept or not is_kept.has(true)
}

test "a strict rule's penalty is the same in any units" (
  comparison: Comparison,
  small: ShortScore,
  number: SmallWeight,
  factor: Factor,
) {
  terms = terms_of(small)
  expect penalty_of(rule(comparison, scaled(terms, factor), number * factor))
    == penalty_of(rule(comparison, terms, number))
}

test "a strict rule that's always or never kept costs nothing, however far off its number is" {
  terms = [term(each(-(1 << 62), 1 << 62), []), term(4_000_000_001, [0]), term(4_000_000_000, [1])]
  far = rule(each(Comparison.all), terms, each(Int.min_value(), 0, Int.max_value()))
  expect penalty_of(far) == (Score.zero(), few)
}

test "so does a strict condition that's always or never true" {
  fixed = Rule { name: "rule", demand: :holds(constant(each(true, false))), price: none }
  expect penalty_of(fixed) == (Score.zero(), few)
}
