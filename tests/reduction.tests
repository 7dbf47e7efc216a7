import scores { Score, Switch, Term, TooLarge }
import scores/pairs { Helper, Pair, Single, Tables, reduce }
import ./helpers/model { SmallTerm, few, numbers, plain_value, random_terms, settings, subsets }
import ./helpers/model { term, terms_of }
import ./helpers/wide { WideTerm, terms_that_fit, wide_terms }

// Tries every setting of the switches and the helpers.
fn check_reduction(terms: [Term]) {
  reduction = reduce(Score.of(terms), few)
  reduced = reduction.score.terms()
  expect reduced.all(each => each.switches.size <= 2)
  expect reduction.score.switches().all(switch => switch < reduction.switch_count())
  expect reduce(Score.of(terms.reversed()), few) == reduction

  helper_settings = subsets(numbers(few, reduction.switch_count()))
  for on in settings() {
    original = plain_value(terms, on)
    as_good = helper_settings.filter(helpers => plain_value(reduced, on + helpers) <= original)
    best = reduction.with_helpers(on)
    expect as_good.map(helpers => on + helpers) == [best]
    expect plain_value(reduced, best) == original and reduction.without_helpers(best) == on
  }
}

test "just one setting of the helpers is best, and it gives the original score" (
  small: List<SmallTerm>,
) {
  check_reduction(terms_of(small))
}

test "the same holds where many terms overlap" (seed: u64) {
  check_reduction(random_terms(seed, few, 12, 8))
}

test "terms that are longer than the search for pairs are reduced too" (seed: u64) {
  terms = random_terms(seed, 30, 8, 60)
  reduction = reduce(Score.of(terms), 30)
  expect reduction.score.degree() <= 2
  for on in terms.map(each => each.switches) {
    best = reduction.with_helpers(on)
    expect reduction.score.value(best) == plain_value(terms, on)
    effects = reduction.score.flip_effects(best)
    expect reduction.helpers.all(helper => effects[helper.switch] > 0)
  }
}

test "a large score keeps its value when it's reduced" {
  score = Score.of(random_terms(1, 200, 10_000, 6))
  reduction = reduce(score, 200)
  on = numbers(0, 200).filter(switch => switch % 5 != 0)
  best = reduction.with_helpers(on)
  expect reduction.score.degree() == 2 and reduction.score.value(best) == score.value(on)
  effects = reduction.score.flip_effects(best)
  expect reduction.helpers.all(helper => effects[helper.switch] > 0)
}

// Counts every pair afresh for each helper. Returns the pairs in the order that they're replaced.
fn plain_pairs(terms: [Term], switch_count: Size) -> List<(Switch, Switch)> {
  var groups = terms.map(each => each.switches), chosen = List<(Switch, Switch)>()
  loop {
    groups.retain(group => group.size > 2)
    var counts = Map<(Switch, Switch), Int>()
    for group in groups {
      for at, second in group.first_items(12) {
        for first in group[..at] { counts.increment((first, second)) }
      }
    }

    (first, second) =
      counts.keys().min_by(pair => (-counts[pair], pair.0, pair.1)) else return chosen
    for edit group in groups {
      if not group.first_items(12).has(first) or not group.first_items(12).has(second) { continue }
      group.retain(switch => switch != first and switch != second)
      group.push(switch_count + chosen.size)
    }

    chosen.push((first, second))
  }
}

test "each helper stands for the pair that's then in the most long terms" (seed: u64) {
  score = Score.of(random_terms(seed, 18, 6, 30))
  helpers = reduce(score, 18).helpers
  expect helpers.map(helper => (helper.first, helper.second)) == plain_pairs(score.terms(), 18)
}

test "terms that share a pair share a helper, whose penalty covers the larger side" {
  reduction = reduce(Score.of([term(2, [0, 1, 2]), term(3, [0, 1, 3]), term(-4, [0, 1, 4])]), 5)
  expect reduction.helpers == [Helper { switch: 5, first: 0, second: 1, penalty: 6 }]
  expect "{reduction.score}"
    == "18*x5 + 6*x0*x1 - 12*x0*x5 - 12*x1*x5 + 2*x2*x5 + 3*x3*x5 - 4*x4*x5"
}

test "penalties don't grow as helpers are built on helpers" {
  reduction = reduce(Score.of([term(-7, numbers(0, 100))]), 100)
  expect reduction.helpers.size == 98 and reduction.helpers.all(helper => helper.penalty == 8)
}

test "a score that's in pairs already is left as it is" {
  score = Score.of([term(1, []), term(2, [0]), term(Int.max_value() - 3, [0, 1])])
  expect reduce(score, 2).score == score and reduce(score, 2).helpers.is_empty()
  expect reduce(Score.zero(), 0).switch_count() == 0
}

test "a helper never gets the number of one of the caller's switches" {
  score = Score.of([term(1, [0, 1, 2])])
  expect reduce(score, 10).helpers.map(helper => helper.switch) == [10]
  expect reduce(score, 2) fails :uncounted(2)
  expect reduce(score, 1 << 56) fails :no_numbers_left
}

test "a count that's too low is refused in words that name the switch" {
  words = "{reduce(Score.of([term(-1, [0, 1, 2])]), 2).score}" catch e { "{e}" }
  expect words == "the score uses switch 2, which isn't below the switch count"
}

test "helpers are added to a setting and taken from an answer, whatever its order or repeats" {
  reduction = reduce(Score.of([term(-1, [0, 1, 2])]), 3)
  expect reduction.helpers is [Helper { switch: 3, first: 0, second: 1, .. }]
  expect reduction.with_helpers([1, 0, 0, 9]) == [0, 1, 3]
  expect reduction.without_helpers([3, 1, 1, 0]) == [0, 1]
}

test "penalties that don't fit are refused" {
  expect reduce(Score.of([term(each(1 << 60, Int.max_value()), [0, 1, 2])]), 3) fails TooLarge {}
}

// Redoes a reduction in 128 bits, with these helpers' pairs. Returns none if it's too large.
fn plain_reduction(original: [Term], helpers: [Helper]) -> Score? {
  var terms = original.map(each => (each.switches, i128(each.weight)))
  for Helper { switch, first, second, .. } in helpers {
    var positive: i128 = 0, negative: i128 = 0
    for edit each in terms {
      if each.0.size <= 2 or not each.0.has(first) or not each.0.has(second) { continue }
      each.0 = each.0.filter(other => other != first and other != second) + [switch]
      if each.1 > 0 { positive += each.1 } else { negative -= each.1 }
    }

    penalty = max(positive, negative) + 1
    terms.extend([([first, second], penalty), ([switch], 3 * penalty)])
    terms.extend([([first, switch], -2 * penalty), ([second, switch], -2 * penalty)])
  }

  var merged = Map<List<Switch>, i128>(), size: i128 = 0
  for (switches, weight) in terms { merged.get_or_insert(switches, 0) += weight }
  for _, weight in merged { size += weight.abs() }
  if size > Int.max_value() { return none }
  Score.of(merged.map((switches, weight) => term(Int(weight), switches)))
}

test "a score is refused only if its reduction doesn't fit" (wide: List<WideTerm>) {
  score = Score.of(terms_that_fit(wide_terms(wide)))

  // The choice of pairs doesn't depend on the weights.
  helpers = reduce(Score.of(score.terms().map(each => term(1, each.switches))), few).helpers
  reduced: Score? = reduce(score, few).score catch TooLarge(_) { none }
  expect reduced == plain_reduction(score.terms(), helpers)
}

test "a penalty that's too large by itself is accepted if enough of it cancels" {
  penalty = 1 << 60
  reduction = reduce(Score.of([term(penalty - 1, [0, 1, 2]), term(-penalty, [0, 1])]), 3)
  expect reduction.score.terms() == [
    term(3 * penalty, [3]),
    term(-2 * penalty, [0, 3]),
    term(-2 * penalty, [1, 3]),
    term(penalty - 1, [2, 3]),
  ]
}

test "the tables have the reduced score's terms" {
  reduction = reduce(Score.of([term(4, []), term(-1, [0, 1, 2]), term(5, [1])]), 3)
  expect reduction.tables() == Tables {
    switch_count: 4,
    constant: 4,
    singles: [Single { switch: 1, weight: 5 }, Single { switch: 3, weight: 6 }],
    pairs: [
      Pair { first: 0, second: 1, weight: 2 },
      Pair { first: 0, second: 3, weight: -4 },
      Pair { first: 1, second: 3, weight: -4 },
      Pair { first: 2, second: 3, weight: -1 },
    ],
  }
}
