// Scores that depend on which switches are on: polynomials with whole-number weights, in variables
// that are either 0 or 1.

pub module

must not panic
must terminate

import ./conditions { Condition }
import ./src/flips { flipped }
import ./src/groups { agree_below, group_of, is_group }
import ./src/numbering
import ./src/polynomial { Polynomial, constant_and_spread, same_value, share, size_of, spread_of }
import ./src/substitution { overridden, with_switch }
import ./src/uniqueness

// You choose the switches' numbers, which start at 0 and may have gaps.
pub type Switch = groups.Switch

// A term adds its weight when all of its switches are on. With no switches, it always does.
pub data Term { weight: Int, switches: List<Switch> }

pub data Bounds { low: Int, high: Int }

// Two scores are `==` exactly when they agree on every setting.
pub type Score { internal readonly polynomial: Polynomial }
  claim @polynomial.magnitude <= Int.max_value()

pub Score is Equal

pub proof fn scores_that_agree_are_equal(a: Score, b: Score) {
  claim (a == b) == every on: SpecSet<Switch> { a.at(on) == b.at(on) }

  if a == b {
    permutation_of_equal_maps(a.polynomial.weights, b.polynomial.weights)
  }

  if every on: SpecSet<Switch> { a.at(on) == b.at(on) } {
    uniqueness.values_decide_terms(a.polynomial, b.polynomial)
  }
}

// The sizes of a score's weights have to add up to an Int. Then each of its values fits in one too.
pub data TooLarge {}

pub TooLarge is Shown {
  fn text(self) -> Text {
    "the sizes of the score's weights add up to more than 2^63 - 1"
  }
}

// Why new switches couldn't be numbered. It's `:uncounted(switch)` if the score has a switch that
// isn't below the count that you gave, and `:no_numbers_left` at 2^56.
pub type NumberingError = numbering.NumberingError

// For claims: the score's value when just these switches are on.
pub spec fn Score.at(self, on: SpecSet<Switch>) -> Int { @polynomial.at(on) }

// For claims: the sum of the sizes of the score's weights. A call that can fail claims the most
// that its answer's magnitude can be, and that it succeeds whenever that is an Int.
pub spec fn Score.magnitude(self) -> Int { @polynomial.magnitude }

// For claims: the sum of the sizes of the score's weights, apart from its constant.
pub spec fn Score.spread(self) -> Int { spread_of(@polynomial.weights.entry_list()) }

// For claims: the magnitude that the score has once the target is taken off its constant.
pub spec fn Score.distance_to(self, target: Int) -> Int {
  @spread() + size_of(@at(SpecSet()) - target)
}

// For claims: the switch never makes a difference to the score.
pub spec fn Score.ignores(self, switch: Switch) -> Bool { @polynomial.ignores(switch) }

// For claims: no switch at or above the count makes a difference to the score.
pub spec fn Score.depends_only_below(self, count: Int) -> Bool {
  @polynomial.depends_only_below(count)
}

// For claims: no score has this value for every setting, so a call is right to refuse it.
pub spec fn is_too_large(value: fn(SpecSet<Switch>) -> Int) -> Bool {
  every score: Score {
    any on: SpecSet<Switch> { score.at(on) != value(on) }
  }
}

pub fn Score.zero() -> Score {
  claim every on: SpecSet<Switch> { result.at(on) == 0 }
  claim result.magnitude() == 0

  Score { polynomial: Polynomial() }
}

pub fn Score.constant(weight: Int) -> Score fails TooLarge {
  claim if succeeds {
    every on: SpecSet<Switch> { result.at(on) == weight }
  }

  claim if fails { weight == Int.min_value() } else { result.magnitude() <= size_of(weight) }

  Score.of([Term { weight, switches: [] }])
}

// Returns the score that adds each switch's weight when it's on, given (switch, weight) pairs.
pub fn Score.weighted(weights: [(Switch, Int)]) -> Score fails TooLarge {
  claim if succeeds {
    every on: SpecSet<Switch> {
      result.at(on) == weights.sum(pair => if on.has(pair.0) { pair.1 } else { 0 })
    }
  }

  claim if fails {
    is_too_large(on => weights.sum(pair => if on.has(pair.0) { pair.1 } else { 0 }))
  }

  spec most = weights.sum(pair => size_of(pair.1))
  claim if fails { most > Int.max_value() } else { result.magnitude() <= most }

  var total = Polynomial()
  for at, (switch, weight) in weights {
    invariant total.magnitude <= weights[..at].sum(pair => size_of(pair.1))
    invariant total.magnitude <= at * (1 << 63)

    total.add_term([switch], weight)
  }

  Score.checked(total)
}

// Returns the sum of the terms. They may be in any order, and may repeat a switch or each other.
pub fn Score.of(terms: [Term]) -> Score fails TooLarge {
  claim if succeeds {
    every on: SpecSet<Switch> {
      result.at(on) == terms.sum(term => share(term.switches, term.weight, on))
    }
  }

  claim if fails {
    is_too_large(on => terms.sum(term => share(term.switches, term.weight, on)))
  }

  spec most = terms.sum(term => size_of(term.weight))
  claim if fails { most > Int.max_value() } else { result.magnitude() <= most }

  var total = Polynomial()
  for at, term in terms {
    invariant total.magnitude <= at * (1 << 63)
    invariant total.magnitude <= terms[..at].sum(each => size_of(each.weight))
    invariant every on: SpecSet<Switch> {
      total.at(on) == terms[..at].sum(each => share(each.switches, each.weight, on))
    }

    total.add_term(group_of(term.switches), term.weight)
  }

  Score.checked(total)
}

internal fn Score.checked(take polynomial: Polynomial) -> Score fails TooLarge {
  claim if succeeds { identical(result.polynomial, old polynomial) }
  claim fails == ((old polynomial).magnitude > Int.max_value())
  claim if fails { is_too_large(on => (old polynomial).at(on)) }

  prove every score: Score {
    if every on: SpecSet<Switch> { score.at(on) == polynomial.at(on) } {
      polynomial.magnitude <= Int.max_value()
    }
  } by {
    uniqueness.values_decide_terms(score.polynomial, polynomial)
  }

  if polynomial.magnitude > Int.max_value() { fail TooLarge {} }
  Score { polynomial }
}

// Adds in place. That takes time in proportion to `other` alone, unless the sum is near the limit.
pub fn Score.add(edit self, other: Score) fails TooLarge {
  claim if succeeds {
    every on: SpecSet<Switch> { @at(on) == (old self).at(on) + other.at(on) }
  }

  claim if fails { identical(self, old self) }
  claim if fails { is_too_large(on => (old self).at(on) + other.at(on)) }

  spec most = (old self).magnitude() + other.magnitude()
  claim if fails { most > Int.max_value() } else { @magnitude() <= most }

  if @polynomial.magnitude + other.polynomial.magnitude <= Int.max_value() {
    @polynomial.add_scaled(other.polynomial, 1)
    return
  }

  // The sum only fits if enough cancels, so work on a copy that can be thrown away.
  var total = copy @polynomial
  total.add_scaled(other.polynomial, 1)
  self = Score.checked(total)
}

pub fn Score.plus(take self, other: Score) -> Score fails TooLarge {
  claim if succeeds {
    every on: SpecSet<Switch> { result.at(on) == (old self).at(on) + other.at(on) }
  }

  claim if fails { is_too_large(on => (old self).at(on) + other.at(on)) }

  spec most = (old self).magnitude() + other.magnitude()
  claim if fails { most > Int.max_value() } else { result.magnitude() <= most }

  @add(other)
  self
}

pub fn Score.minus(take self, other: Score) -> Score fails TooLarge {
  claim if succeeds {
    every on: SpecSet<Switch> { result.at(on) == (old self).at(on) - other.at(on) }
  }

  claim if fails { is_too_large(on => (old self).at(on) - other.at(on)) }

  spec most = (old self).magnitude() + other.magnitude()
  claim if fails { most > Int.max_value() } else { result.magnitude() <= most }

  @plus(other.negated())
}

// Subtracts a number, which may be the least Int, though no constant score can be.
internal fn Score.gap_to(self, target: Int) -> Score fails TooLarge {
  claim if succeeds {
    every on: SpecSet<Switch> { result.at(on) == @at(on) - target }
  }

  claim if fails { is_too_large(on => @at(on) - target) }

  spec most = @distance_to(target)
  claim if fails { most > Int.max_value() } else { result.magnitude() <= most }

  proof constant_and_spread(@polynomial)
  var gap = copy @polynomial
  gap.add_term([], -i128(target))
  Score.checked(gap)
}

// The lowest value of the result is at the settings where this score is highest.
pub fn Score.negated(self) -> Score {
  claim every on: SpecSet<Switch> { result.at(on) == -@at(on) }
  claim result.magnitude() <= @magnitude() and result.spread() <= @spread()

  var polynomial = Polynomial()
  polynomial.add_scaled(@polynomial, -1)
  proof constant_and_spread(@polynomial)
  proof constant_and_spread(polynomial)
  Score { polynomial }
}

pub fn Score.scaled(self, factor: Int) -> Score fails TooLarge {
  claim if succeeds {
    every on: SpecSet<Switch> { result.at(on) == factor * @at(on) }
  }

  claim if fails { is_too_large(on => factor * @at(on)) }

  spec most = size_of(factor) * @magnitude()
  claim if fails { most > Int.max_value() } else { result.magnitude() <= most }

  var product = Polynomial()
  product.add_scaled(@polynomial, factor)
  Score.checked(product)
}

// Takes time in proportion to the product of the two scores' numbers of terms.
pub fn Score.times(self, other: Score) -> Score fails TooLarge {
  claim if succeeds {
    every on: SpecSet<Switch> { result.at(on) == @at(on) * other.at(on) }
  }

  claim if fails { is_too_large(on => @at(on) * other.at(on)) }

  spec most = @magnitude() * other.magnitude()
  claim if fails { most > Int.max_value() } else { result.magnitude() <= most }

  Score.checked(@polynomial.times(other.polynomial))
}

// Returns the score in which the switch counts as on exactly when the condition holds. The
// condition may mention that switch, so `substitute(3, is_off(3))` swaps its two meanings.
pub fn Score.substitute(self, switch: Switch, condition: Condition) -> Score fails TooLarge {
  claim if succeeds {
    every on: SpecSet<Switch> {
      result.at(on) == @at(with_switch(on, switch, condition.holds_at(on)))
    }
  }

  claim if fails {
    is_too_large(on => @at(with_switch(on, switch, condition.holds_at(on))))
  }

  spec most = @magnitude() * max(condition.score.magnitude(), 1)
  claim if fails { most > Int.max_value() } else { result.magnitude() <= most }

  Score.checked(substitution.substitute(@polynomial, switch, condition.score.polynomial))
}

// Returns the score over the other switches, once these are fixed as on (true) or off (false).
pub fn Score.given(self, fixed: Map<Switch, Bool>) -> Score {
  claim every on: SpecSet<Switch> { result.at(on) == @at(overridden(on, fixed)) }
  claim result.magnitude() <= @magnitude()

  // The fixed switches are gone, and no later ones have come in.
  claim every switch, _ in fixed { result.ignores(switch) }
  claim every count: Size {
    if @depends_only_below(count) { result.depends_only_below(count) }
  }

  rest = substitution.given(@polynomial, fixed)
  prove every switch, _ in fixed {
    every on: SpecSet<Switch> { rest.at(on) == rest.at(on.without(switch)) }
  } by {
    same_value(@polynomial, overridden(on, fixed), overridden(on.without(switch), fixed))
  }

  prove every count: Size {
    every a: SpecSet<Switch> {
      every b: SpecSet<Switch> {
        if @depends_only_below(count) and agree_below(count, a, b) { rest.at(a) == rest.at(b) }
      }
    }
  }

  Score { polynomial: rest }
}

// Returns the score when the listed switches are on and all the others are off. It goes through the
// whole list, so to try one setting on many scores, use `value_in`.
pub fn Score.value(self, on: [Switch]) -> Int {
  claim result == @at(SpecSet.of(on))

  set = Set.of(on)
  proof only_members_matter(self, SpecSet.of(set.keys()), SpecSet.of(on))
  @value_in(set)
}

// Returns the `value` for a setting that's a set, as from `Set.of(on)`. It takes time in proportion
// to the terms alone, however many switches are on.
pub fn Score.value_in(self, on: Set<Switch>) -> Int {
  claim result == @at(SpecSet.of(on.keys()))

  Int(@polynomial.value_in(on))
}

// The order in which a setting has its switches makes no difference, before or after a flip.
internal proof fn only_members_matter(score: Score, a: SpecSet<Switch>, b: SpecSet<Switch>) {
  require every switch: Switch { a.has(switch) == b.has(switch) }
  claim score.at(a) == score.at(b)
  claim every switch: Switch { score.at(flipped(a, switch)) == score.at(flipped(b, switch)) }

  same_value(score.polynomial, a, b)
  prove every switch: Switch { score.at(flipped(a, switch)) == score.at(flipped(b, switch)) } by {
    same_value(score.polynomial, flipped(a, switch), flipped(b, switch))
  }
}

// Returns limits that no value is outside. They're reached if no term has more than one switch.
pub fn Score.bounds(self) -> Bounds {
  claim every on: SpecSet<Switch> { result.low <= @at(on) <= result.high }
  claim result.low > Int.min_value() and result.high - result.low == @spread()

  (low, high) = @polynomial.bounds()
  Bounds { low: Int(low), high: Int(high) }
}

// Returns how much the score would rise if this switch were flipped, when the listed ones are on.
// It visits every term, so to compare many flips, use `flip_effects`.
pub fn Score.flip_effect(self, switch: Switch, on: [Switch]) -> Int {
  claim result == @at(flipped(SpecSet.of(on), switch)) - @at(SpecSet.of(on))

  set = Set.of(on)
  proof only_members_matter(self, SpecSet.of(set.keys()), SpecSet.of(on))
  @flip_effect_in(switch, set)
}

// Returns the `flip_effect` for a setting that's a set, without going through the set.
pub fn Score.flip_effect_in(self, switch: Switch, on: Set<Switch>) -> Int {
  spec setting = SpecSet.of(on.keys())
  claim result == @at(flipped(setting, switch)) - @at(setting)

  Int(flips.effect(@polynomial, switch, on))
}

// Returns the `flip_effect` of each of the score's switches, in ascending order of switch.
pub fn Score.flip_effects(self, on: [Switch]) -> Map<Switch, Int> {
  claim every switch: Switch {
    (result.get(switch) else 0) == @at(flipped(SpecSet.of(on), switch)) - @at(SpecSet.of(on))
  }

  claim result.keys() == @switches()

  set = Set.of(on)
  proof only_members_matter(self, SpecSet.of(set.keys()), SpecSet.of(on))
  @flip_effects_in(set)
}

// Returns the `flip_effects` for a setting that's a set, without going through the set.
pub fn Score.flip_effects_in(self, on: Set<Switch>) -> Map<Switch, Int> {
  spec setting = SpecSet.of(on.keys())
  claim every switch: Switch {
    (result.get(switch) else 0) == @at(flipped(setting, switch)) - @at(setting)
  }

  claim result.keys() == @switches()

  switches = @switches()
  var effects = Map<Switch, Int>()
  for at, switch in switches {
    invariant effects.keys() == switches[..at]

    effects[switch] = 0
  }

  flips.add_effects(edit effects, @polynomial, on)
  effects
}

// Returns the terms, ordered by how many switches they have, and then by those switches. Each lists
// its switches in ascending order, no two have the same ones, and none has a weight of 0.
pub fn Score.terms(self) -> List<Term> {
  claim every on: SpecSet<Switch> {
    result.sum(term => share(term.switches, term.weight, on)) == @at(on)
  }

  claim result.sum(term => size_of(term.weight)) == @magnitude()
  claim every term in result { @polynomial.weights.get(term.switches) == i128(term.weight) }
  claim every group, weight in @polynomial.weights {
    any term in result { term.switches == group and term.weight == weight }
  }

  claim result.strictly_sorted(comes_before)

  var terms = @polynomial.weights.map((switches, weight) => Term { weight: Int(weight), switches })
  proof can_be_sorted(terms)
  terms.sort_with(comes_before)
  terms
}

fn comes_before(a: Term, b: Term) -> Bool {
  if a.switches.size == b.switches.size {
    a.switches < b.switches
  } else {
    a.switches.size < b.switches.size
  }
}

proof fn can_be_sorted(terms: [Term]) { claim is_strict_weak_order(terms, comes_before) }

pub proof fn equal_scores_list_the_same_terms(a: Score, b: Score) {
  require a == b
  claim a.terms() == b.terms()

  same_members_sorted(a.terms(), b.terms(), comes_before)
}

// Returns the switches that can affect the score, in ascending order.
pub fn Score.switches(self) -> List<Switch> {
  claim is_group(result)
  claim every switch: Switch { result.has(switch) == @polynomial.has(switch) }
  claim every switch: Switch { result.has(switch) == not @ignores(switch) }

  prove every switch: Switch { @polynomial.has(switch) == not @ignores(switch) } by {
    uniqueness.switches_in_terms_matter(@polynomial, switch)
  }

  var found = Set<Switch>()
  for group, _ in @polynomial.weights {
    invariant every switch: Switch {
      found.has(switch)
        == any done, _ in @polynomial.weights { not _rest.has(done) and done.has(switch) }
    }

    found.extend(group)
  }

  group_of(found.into_list())
}

// Returns the most switches that any one term has.
pub fn Score.degree(self) -> Size {
  claim every group, _ in @polynomial.weights { group.size <= result }
  claim result == 0 or any group, _ in @polynomial.weights { group.size == result }

  var most: Size = 0
  for group, _ in @polynomial.weights { most = max(most, group.size) }
  most
}

// A score prints as in "3 + 2*x0 - x0*x1".
pub Score is Shown {
  fn text(self) -> Text {
    var out = ""
    for at, term in @terms() {
      if at > 0 {
        out.add(if term.weight < 0 { " - " } else { " + " })
      } else if term.weight < 0 {
        out.add("-")
      }

      var factors = term.switches.map(switch => "x{switch}")
      if term.weight.abs() != 1 or factors.is_empty() { factors.insert(0, "{term.weight.abs()}") }
      out.add(factors.join("*"))
    }

    if out.is_empty() { "0" } else { out }
  }
}
