// Keeps limits on what turning each switch on can do to a polynomial, as its terms change.

import ./groups { Switch, is_group }
import ./polynomial { Entry, Polynomial, magnitude_of, share, size_of, value_of }
import ./substitution { with_switch }
import ./uniqueness { values_decide_terms }

data Range { low: i128 = 0, high: i128 = 0 }

pub type EffectRanges { pub readonly polynomial: Polynomial, ranges: Map<Switch, Range> }
  claim @polynomial.magnitude <= Int.max_value()
  claim every switch: Switch {
    range_of(@ranges, switch).low == least_effect(@polynomial.weights.entry_list(), switch)
      and range_of(@ranges, switch).high == most_effect(@polynomial.weights.entry_list(), switch)
  }

pub fn EffectRanges.new() -> EffectRanges {
  claim result.polynomial.weights.is_empty() and result.polynomial.magnitude == 0

  EffectRanges { polynomial: Polynomial(), ranges: Map() }
}

// Returns the switch's setting if one is never worse than the other, whatever the other switches
// are. If both are, it's off.
pub fn EffectRanges.evident_setting(self, switch: Switch) -> Bool? {
  claim if result is some(is_on) {
    every on: SpecSet<Switch> {
      @polynomial.at(with_switch(on, switch, is_on)) <= @polynomial.at(on)
    }
  }

  claim (result is none) == is_undecided(@polynomial, switch)

  prove every on: SpecSet<Switch> {
    range_of(@ranges, switch).low
      <= @polynomial.at(on.with_key(switch)) - @polynomial.at(on.without(switch))
      <= range_of(@ranges, switch).high
  } by {
    effect_is_in_range(@polynomial.weights.entry_list(), switch, on)
  }

  prove every on: SpecSet<Switch> {
    @polynomial.at(on) == @polynomial.at(with_switch(on, switch, on.has(switch)))
  }

  range = range_of(@ranges, switch)
  if range.low >= 0 { false } else if range.high <= 0 { true } else { none }
}

pub fn EffectRanges.add_term(edit self, group: List<Switch>, weight: i128) {
  proved require is_group(group), @polynomial.magnitude_after(group, weight) <= Int.max_value()
  claim @polynomial.magnitude == (old @polynomial).magnitude_after(group, weight)
  claim every on: SpecSet<Switch> {
    @polynomial.at(on) == (old @polynomial).at(on) + share(group, weight, on)
  }

  claim @polynomial.weight(group) == (old @polynomial).weight(group) + weight
  claim every other, _ in @polynomial.weights {
    other == group or (old @polynomial).weights.has(other)
  }

  claim every switch: Switch {
    group.has(switch) or is_undecided(@polynomial, switch) == is_undecided(old @polynomial, switch)
  }

  prove every switch: Switch { is_within(range_of(@ranges, switch), Int.max_value()) } by {
    effect_is_within_magnitude(@polynomial.weights.entry_list(), switch)
  }

  before = @polynomial.weight(group)
  @polynomial.add_term(group, weight)
  (was, now) = (term_range(group, before), term_range(group, before + weight))
  shift(edit @ranges, group, now.low - was.low, now.high - was.high)
}

fn shift(edit ranges: Map<Switch, Range>, group: [Switch], low: i128, high: i128) {
  proved require is_group(group), max(size_of(low), size_of(high)) <= 2 * Int.max_value()
  proved require every switch: Switch { is_within(range_of(ranges, switch), Int.max_value()) }
  claim every switch: Switch {
    is_shifted(range_of(old ranges, switch), range_of(ranges, switch), group.has(switch), low, high)
  }

  for at, switch in group {
    invariant every other: Switch {
      is_shifted(
        range_of(old ranges, other),
        range_of(ranges, other),
        group[..at].has(other),
        low,
        high,
      )
    }

    edit range = ranges.get_or_insert(switch, Range {})
    range.low += low
    range.high += high
  }
}

// What turning on one of a term's switches can add. If the term has others, that may be nothing.
fn term_range(group: [Switch], weight: i128) -> Range {
  if group.size == 1 { return Range { low: weight, high: weight } }
  Range { low: min(weight, 0), high: max(weight, 0) }
}

fn range_of(ranges: Map<Switch, Range>, switch: Switch) -> Range {
  ranges.get(switch) else Range {}
}

spec fn is_within(range: Range, limit: Int) -> Bool {
  size_of(range.low) <= limit and size_of(range.high) <= limit
}

spec fn is_shifted(before: Range, after: Range, is_moved: Bool, low: Int, high: Int) -> Bool {
  if is_moved {
    after.low == before.low + low and after.high == before.high + high
  } else {
    after == before
  }
}

// The switch's own weight, and the negative weights of the terms that it shares.
spec fn least_effect(terms: [Entry], switch: Switch) -> Int {
  terms.sum(term => {
    if term.key.has(switch) and (term.key.size == 1 or term.value < 0) { term.value } else { 0 }
  })
}

// The switch's own weight, and the positive weights of the terms that it shares.
spec fn most_effect(terms: [Entry], switch: Switch) -> Int {
  terms.sum(term => {
    if term.key.has(switch) and (term.key.size == 1 or term.value > 0) { term.value } else { 0 }
  })
}

// The terms that the switch shares could outweigh its own, either way.
pub spec fn is_undecided(polynomial: Polynomial, switch: Switch) -> Bool {
  terms = polynomial.weights.entry_list()
  least_effect(terms, switch) < 0 < most_effect(terms, switch)
}

pub spec fn has_nothing_evident(polynomial: Polynomial) -> Bool {
  every group, _ in polynomial.weights {
    every switch in group { is_undecided(polynomial, switch) }
  }
}

pub proof fn values_decide_what_is_evident(a: Polynomial, b: Polynomial) {
  require has_nothing_evident(a), every on: SpecSet<Switch> { a.at(on) == b.at(on) }
  claim has_nothing_evident(b)

  values_decide_terms(a, b)
  permutation_of_equal_maps(a.weights, b.weights)
  prove every switch: Switch { is_undecided(a, switch) == is_undecided(b, switch) }
}

proof fn effect_is_within_magnitude(terms: [Entry], switch: Switch) {
  claim size_of(least_effect(terms, switch)) <= magnitude_of(terms)
  claim size_of(most_effect(terms, switch)) <= magnitude_of(terms)

  if not terms.is_empty() { effect_is_within_magnitude(terms[..terms.size - 1], switch) }
}

proof fn effect_is_in_range(terms: [Entry], switch: Switch, on: SpecSet<Switch>) {
  claim least_effect(terms, switch)
    <= value_of(terms, on.with_key(switch)) - value_of(terms, on.without(switch))
    <= most_effect(terms, switch)

  if not terms.is_empty() { effect_is_in_range(terms[..terms.size - 1], switch, on) }
}
