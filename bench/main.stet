// Times each operation on large scores, and on shapes that could make one slow. Its argument is the
// number of terms.

import random
import scores { Score, Switch, Term }
import scores/conditions { any_of, is_off, is_on }
import scores/fixing { fix_evident }
import scores/pairs { reduce }
import scores/penalties { exactly_one }
import scores/problems { Problem }

fn timed<E>(label: Str, work: fn() -> Int fails E) fails E {
  start = Clock.monotonic()
  answer = work()
  Console.print("{label}: {answer} in {(Clock.monotonic() - start).ms()} ms")
}

fn numbers(count: Size) -> List<Switch> { List.filled_by(count, at => Switch(at)) }

fn random_terms(count: Size, switch_count: Size) -> List<Term> {
  var rng = random.new(1)
  List.filled_by(count, _ => Term {
    weight: rng.below(199) - 99,
    switches: List.filled_by(1 + rng.below(4), _ => Switch(rng.below(switch_count))),
  })
}

fn long_term(length: Size) -> Score { Score.of([Term { weight: -1, switches: numbers(length) }]) }

// Each switch only becomes evident once the next one is fixed, and all share a term with switch 0.
fn chain(length: Size) -> Score {
  var terms: List<Term> = [Term { weight: -9, switches: [length] }]
  for switch in 1..length {
    terms.push(Term { weight: 2, switches: [switch] })
    terms.push(Term { weight: -4, switches: [switch, switch + 1] })
    terms.push(Term { weight: if switch % 2 == 0 { 1 } else { -1 }, switches: [0, switch] })
  }

  Score.of(terms)
}

// Of any three switches in a row, at most two may be on, and it costs to have none.
fn many_rules(length: Size) -> Problem {
  var problem = Problem()
  for switch in 0..length + 2 { _ = problem.add_switch("switch {switch}") }
  problem.maximize(Score.weighted(numbers(length).map(switch => (switch, 1 + switch % 7))))
  for at in 0..length {
    row = penalties.count([at, at + 1, at + 2])
    problem.add_rule("crowded {at}", :at_most(row, 2))
    problem.add_rule("empty {at}", :at_least(row, 1), price: 3)
  }

  problem
}

fn main() -> u8 {
  [argument] = Env.args() else return usage()
  size = argument.to_int() else return usage()
  if size < 1 { return usage() }
  run(size)
  0
}

fn usage() -> u8 {
  Log.line("give the number of terms, such as 1000000")
  2
}

fn run(size: Size) {
  switch_count = size / 4 + 1
  terms = random_terms(size, switch_count)
  score = Score.of(terms)
  on = numbers(switch_count / 2)

  timed("terms, added one at a time", () => {
    var total = Score.zero()
    for term in terms { total = total.plus(Score.of([term])) }
    total.value(on)
  })

  timed("small amounts checked", () => {
    setting = Set.of(on)
    numbers(size).count(at => penalties.count([at, at + 1, at + 2]).value_in(setting) <= 2)
  })

  timed("terms, listed", () => score.terms().size)
  timed("flip effects", () => score.flip_effects(on).size)
  timed("substitution", () => score.substitute(0, is_off(1)).value(on))
  timed("exactly one", () => exactly_one(numbers(size.isqrt())).degree())
  timed("switches fixed", () => fix_evident(score).fixed.size)
  timed("switches fixed in a chain", () => fix_evident(chain(switch_count)).fixed.size)
  timed("helpers", () => reduce(score, switch_count).helpers.size)
  timed(
    "helpers for dense terms",
    () => reduce(Score.of(random_terms(size, 100)), 100).helpers.size,
  )
  timed("helpers for any of 16", () => {
    reduce(any_of(numbers(16).map(switch => is_on(switch))).score, 16).helpers.size
  })

  timed("switches fixed in one long term", () => fix_evident(long_term(size)).fixed.size)
  timed("helpers for one long term", () => reduce(long_term(size / 100), size).helpers.size)

  problem = many_rules(size / 10)
  timed("switches in a prepared problem", () => problem.prepare().tables().switch_count)
  prepared = problem.prepare()
  timed("switches left after a pin", () => prepared.pin("switch 1", true).tables().switch_count)
  timed("switches left after many pins", () => {
    names = numbers(size / 100).map(switch => "switch {switch}")
    prepared.pin_all(names.map(name => (name, false))).tables().switch_count
  })

  timed("broken rules in a report", () => {
    prepared.report(numbers(prepared.tables().switch_count)).broken.size
  })
}
