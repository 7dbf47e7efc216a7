import ../scores { Term }
import ../tests/helpers/demands { PlainDemand, demand_of, plain_miss }
import ../tests/helpers/model { ShortScore, SmallWeight, few, settings, term, terms_of }
import ../tests/helpers/optimizer { least_over_slack }

type Comparison = at_most | at_least | exactly
type Factor = Int where 1 <= it <= 1_000_000_000_000

fn Comparison.between(self, amount: [Term], number: Int) -> PlainDemand {
  match self {
    :at_most => :at_most(amount, number)
    :at_least => :at_least(amount, number)
    :exactly => :exactly(amount, number)
  }
}

fn penalty_of(demand: PlainDemand, price: Price? = none) -> (Score, Size) {
  var switch_count: Size = few
  penalty = Rule { name: "rule", demand: demand_of(demand), price }.penalty(edit switch_count)
  (penalty, switch_count)
}

fn scaled(terms: [Term], factor: Int) -> List<Term> {
  terms.map(each => term(each.weight * factor, each.switches))
}

test "a priced rule charges its price times the square of its miss, in the user's units" (
  comparison: Comparison,
  small: ShortScore,
  number: SmallWeight,
) {
  demand = comparison.between(scaled(terms_of(small), 2), number)
  (penalty, switch_count) = penalty_of(demand, price: 7)
  for on in settings() {
    expect least_over_slack(penalty, on, switch_count) == 7 * plain_miss(demand, on).pow(2)
  }
}

test "a strict rule is obeyed exactly, even if its number falls between whole units" {
  terms = [term(1, []), term(6, [0]), term(-9, [1]), term(3, [2]), term(6, [2, 3])]
  demand = each(Comparison.all).between(terms, each(-12..=19))
  (penalty, switch_count) = penalty_of(demand)
  is_kept = settings().map(on => plain_miss(demand, on) == 0)
  is_free = settings().map(on => least_over_slack(penalty, on, switch_count) == 0)
  expect is_free == is_kept or not is_kept.has(true)
}

test "a strict rule's penalty is the same in any units" (
  comparison: Comparison,
  small: ShortScore,
  number: SmallWeight,
  factor: Factor,
) {
  terms = terms_of(small)
  expect penalty_of(comparison.between(scaled(terms, factor), number * factor))
    == penalty_of(comparison.between(terms, number))
}

test "a strict rule that's always or never kept costs nothing, however far off its number is" {
  terms = [term(each(-(1 << 62), 1 << 62), []), term(4_000_000_001, [0]), term(4_000_000_000, [1])]
  far = each(Comparison.all).between(terms, each(Int.min_value(), 0, Int.max_value()))
  expect penalty_of(far) == (Score.zero(), few)
}

test "so does a strict condition that's always or never true" {
  expect penalty_of(:holds(:fixed(each(true, false)))) == (Score.zero(), few)
}
