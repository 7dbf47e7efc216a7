import scores { Score, Term }
import scores/fixing { fix_evident }
import ./helpers/model { SmallTerm, few, numbers, plain_value, random_terms, settings, term }
import ./helpers/model { terms_of }
import ./helpers/wide { WideTerm, terms_that_fit, wide_terms }

fn check_fixing(terms: [Term], switch_count: Size) {
  score = Score.of(terms)
  fixing = fix_evident(score)
  all = settings(switch_count)
  expect all.map(on => fixing.rest.value(on)).min() == all.map(on => plain_value(terms, on)).min()
  for on in all {
    expect plain_value(terms, fixing.complete(on)) == fixing.rest.value(on)
  }

  expect (fixing.fixed.keys() + fixing.rest.switches()).sorted() == score.switches()
  expect fix_evident(Score.of(terms.reversed())) == fixing

  // Nothing evident is left: each switch's shared terms could outweigh its own, either way.
  for switch in fixing.rest.switches() {
    its_terms = fixing.rest.terms().filter(each => each.switches.has(switch))
    own = its_terms.sum(each => if each.switches.size == 1 { each.weight } else { 0 })
    shared = its_terms.filter(each => each.switches.size > 1).map(each => each.weight)
    expect own + shared.sum(weight => min(weight, 0)) < 0
    expect own + shared.sum(weight => max(weight, 0)) > 0
  }
}

test "fixing keeps an optimum, and leaves nothing evident" (small: List<SmallTerm>) {
  check_fixing(terms_of(small), few)
}

test "the same holds where many terms overlap" (seed: u64) {
  check_fixing(random_terms(seed, 6, 20, 4), 6)
}

test "the same holds where terms have most of the switches" (seed: u64) {
  check_fixing(random_terms(seed, 10, 6, 1) + random_terms(seed, 10, 8, 60), 10)
}

test "the same holds for large weights" (wide: List<WideTerm>) {
  check_fixing(terms_that_fit(wide_terms(wide)), few)
}

test "when two switches tie, they aren't both fixed on" {
  fixing = fix_evident(Score.of([term(-1, [0]), term(-1, [1]), term(1, [0, 1])]))
  expect fixing.fixed == Map.of_pairs([(0, true), (1, false)])
  expect fixing.rest == Score.constant(-1) and fixing.complete([]) == [0]
}

test "a switch that a long term leaves tied is fixed off" {
  switches = numbers(0, each(2..40))
  fixing = fix_evident(Score.of(switches.map(switch => term(-1, [switch])) + [term(1, switches)]))
  expect fixing.complete([]) == switches[..switches.size - 1] and fixing.rest.degree() == 0
}

test "the other switches of a long term that's lost are fixed off" {
  fixing = fix_evident(Score.of([term(2, [0]), term(-1, numbers(0, each(1..40)))]))
  expect fixing.complete([]).is_empty() and fixing.rest == Score.zero()
}

test "a switch with no evident setting is left alone" {
  score = Score.of([term(-1, [0]), term(-1, [1]), term(2, [0, 1])])
  fixing = fix_evident(score)
  expect fixing.fixed.is_empty() and fixing.rest == score
}

test "completing a setting overrides the fixed switches, and lists the others once each" {
  expect fix_evident(Score.weighted([(0, 2), (1, -3)])).complete([5, 0, 5]) == [1, 5]
}

test "terms that cancel once a switch is fixed make others evident" {
  clash = [term(-1, [0]), term(-1, [1]), term(9, [0, 1])]
  fixing = fix_evident(Score.of(clash + [term(-9, [0, 1, 2]), term(-1, [2])]))
  expect fixing.complete([]) == [0, 1, 2] and fixing.rest == Score.constant(-3)
}

test "the largest weights can be fixed" {
  most = Int.max_value()
  fixing = fix_evident(Score.of([term(1 - most, [0, 1]), term(-1, [])]))
  expect fixing.rest == Score.constant(-most)
}

test "a long chain is fixed, though each link waits for the next" {
  length = 20_000
  var terms: List<Term> = [term(-9, [length])]
  for switch in 0..length {
    terms.extend([term(2, [switch]), term(-4, [switch, switch + 1])])
  }

  fixing = fix_evident(Score.of(terms))
  expect fixing.complete([]) == numbers(0, length + 1)
  expect fixing.rest == Score.constant(-9 - 2 * length)
}
