import scores { Score, TooLarge }
import ./helpers/model { SmallTerm, few, plain_value, settings, term, terms_of }
import ./helpers/wide { terms_for }

test "a score has the value of the terms that it was made from" (small: List<SmallTerm>) {
  terms = terms_of(small)
  score = Score.of(terms)
  for on in settings() { expect score.value(on) == plain_value(terms, on) }
}

test "a score's terms depend only on its values" (small: List<SmallTerm>) {
  terms = terms_of(small)
  score = Score.of(terms)
  from_values = terms_for(on => plain_value(terms, on)) else panic("small terms always fit")
  expect score.terms() == from_values
  expect score == Score.of(from_values.reversed())
}

test "a score lists just the switches that can affect it" (small: List<SmallTerm>) {
  terms = terms_of(small)
  listed = Score.of(terms).switches()
  expect listed.is_sorted()
  for switch in 0..few {
    matters = settings().any(on => plain_value(terms, on + [switch]) != plain_value(terms, on))
    expect listed.count(other => other == switch) == Int(matters)
  }
}

test "repeated switches and terms are merged, and terms that cancel are dropped" {
  score = Score.of([term(2, [7, 1, 7]), term(5, [3, 2, 1]), term(1, [1, 7]), term(-5, [1, 2, 3])])
  expect score.terms() == [term(3, [1, 7])]
  expect score.degree() == 2 and score.switches() == [1, 7]
  expect score.value([7, 99, 1, 7]) == 3
}

test "a score prints its terms in order" {
  expect "{Score.of([term(-1, [1, 0]), term(2, [0]), term(3, [])])}" == "3 + 2*x0 - x0*x1"
  expect "{Score.of([term(-1, []), term(1, [10]), term(-4, [9])])}" == "-1 - 4*x9 + x10"
  expect "{Score.of([])}" == "0"
}

test "only the finished score has to fit" {
  most = Int.max_value()
  expect Score.of([term(most, [0]), term(most, [0]), term(-most, [0])]).value([0]) == most
  expect Score.of([term(most, [0]), term(-1, [1])]) fails TooLarge {}
  expect Score.of([term(Int.min_value(), [])]) fails TooLarge {}
}
