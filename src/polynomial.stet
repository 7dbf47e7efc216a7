// The terms of a score. Weights have 128 bits here, so that a calculation can pass through numbers
// that a finished score couldn't hold.

import ./groups { Switch, agree_below, is_all_on, is_group, union }

// The magnitude is the sum of the weights' sizes, which no value can exceed.
pub type Polynomial { pub readonly weights: Map<List<Switch>, i128>, pub readonly magnitude: i128 }
  claim @magnitude == magnitude_of(@weights.entry_list())
  claim every group, weight in @weights { is_group(group) and weight != 0 }

pub Polynomial is Equal

pub type Entry = MapEntry<List<Switch>, i128>

// What one term adds to the value.
pub spec fn share(group: [Switch], weight: Int, on: SpecSet<Switch>) -> Int {
  if is_all_on(group, on) { weight } else { 0 }
}

pub spec fn value_of(terms: [Entry], on: SpecSet<Switch>) -> Int {
  terms.sum(term => share(term.key, term.value, on))
}

pub spec fn Polynomial.at(self, on: SpecSet<Switch>) -> Int { value_of(@weights.entry_list(), on) }

pub spec fn Polynomial.has(self, switch: Switch) -> Bool {
  any group, _ in @weights { group.has(switch) }
}

// The switch never makes a difference to the value.
pub spec fn Polynomial.ignores(self, switch: Switch) -> Bool {
  every on: SpecSet<Switch> { @at(on) == @at(on.without(switch)) }
}

// That the switches are all below a count can be said by the terms or by the values.
// `below_by_terms_or_values` proves that the two agree.
pub spec fn Polynomial.terms_are_below(self, count: Int) -> Bool {
  every group, _ in @weights {
    every switch in group { switch < count }
  }
}

pub spec fn Polynomial.depends_only_below(self, count: Int) -> Bool {
  every a: SpecSet<Switch> {
    every b: SpecSet<Switch> {
      if agree_below(count, a, b) { @at(a) == @at(b) }
    }
  }
}

pub spec fn size_of(weight: Int) -> Int { max(weight, -weight) }

pub spec fn magnitude_of(terms: [Entry]) -> Int { terms.sum(term => size_of(term.value)) }

// The sum of the sizes of the weights, apart from the constant.
pub spec fn spread_of(terms: [Entry]) -> Int {
  terms.sum(term => if term.key.is_empty() { 0 } else { size_of(term.value) })
}

pub fn Polynomial.new() -> Polynomial {
  claim result.weights.is_empty() and result.magnitude == 0

  Polynomial { weights: Map(), magnitude: 0 }
}

pub fn Polynomial.weight(self, group: [Switch]) -> i128 {
  claim result == (@weights.get(group) else 0) and size_of(result) <= @magnitude

  @weights.get(group) else 0
}

// The magnitude once this term has been added.
pub spec fn Polynomial.magnitude_after(self, group: List<Switch>, weight: Int) -> Int {
  before = @weights.get(group) else 0
  @magnitude - size_of(before) + size_of(before + weight)
}

pub fn Polynomial.add_term(edit self, take group: List<Switch>, weight: i128) {
  proved require is_group(group)
  proved require @magnitude + size_of(weight) <= i128.max_value()
  claim every on: SpecSet<Switch> { @at(on) == (old self).at(on) + share(old group, weight, on) }
  claim @magnitude <= old @magnitude + size_of(weight)
  claim @magnitude == (old self).magnitude_after(old group, weight)

  before = @weight(group)
  after = before + weight
  @magnitude += after.abs() - before.abs()
  if after == 0 { @weights.swap_remove(group) } else { @weights.put(group, after) }
}

pub fn Polynomial.add_scaled(edit self, other: Polynomial, factor: i128) {
  proved require @magnitude + size_of(factor) * other.magnitude <= i128.max_value()
  claim every on: SpecSet<Switch> { @at(on) == (old self).at(on) + factor * other.at(on) }
  claim @magnitude <= old @magnitude + size_of(factor) * other.magnitude

  spec var done = 0
  for group, weight in other.weights {
    invariant done + magnitude_of(_rest.entry_list()) == other.magnitude
    invariant @magnitude <= old @magnitude + size_of(factor) * done
    invariant every on: SpecSet<Switch> {
      @at(on) == (old self).at(on) + factor * (other.at(on) - value_of(_rest.entry_list(), on))
    }

    spec done += size_of(weight)
    prove size_of(factor) * done <= size_of(factor) * other.magnitude
    prove size_of(factor * weight) == size_of(factor) * size_of(weight) <= i128.max_value()
    @add_term(group, factor * weight)
  }
}

// Adds one term times all of `other`.
pub fn Polynomial.add_product(edit self, group: [Switch], factor: i128, other: Polynomial) {
  proved require @magnitude + size_of(factor) * other.magnitude <= i128.max_value()
  claim every on: SpecSet<Switch> {
    @at(on) == (old self).at(on) + share(group, factor, on) * other.at(on)
  }

  claim @magnitude <= old @magnitude + size_of(factor) * other.magnitude

  spec var done = 0
  for switches, weight in other.weights {
    invariant done + magnitude_of(_rest.entry_list()) == other.magnitude
    invariant @magnitude <= old @magnitude + size_of(factor) * done
    invariant every on: SpecSet<Switch> {
      @at(on) - (old self).at(on)
        == share(group, factor, on) * (other.at(on) - value_of(_rest.entry_list(), on))
    }

    spec done += size_of(weight)
    prove size_of(factor) * done <= size_of(factor) * other.magnitude
    prove size_of(factor * weight) == size_of(factor) * size_of(weight) <= i128.max_value()
    @add_term(union(group, switches), factor * weight)
  }
}

pub fn Polynomial.times(self, other: Polynomial) -> Polynomial {
  proved require @magnitude * other.magnitude <= i128.max_value()
  claim every on: SpecSet<Switch> { result.at(on) == @at(on) * other.at(on) }
  claim result.magnitude <= @magnitude * other.magnitude

  var product = Polynomial()
  spec var done = 0
  for group, weight in @weights {
    invariant done + magnitude_of(_rest.entry_list()) == @magnitude
    invariant product.magnitude <= done * other.magnitude
    invariant every on: SpecSet<Switch> {
      product.at(on) == (@at(on) - value_of(_rest.entry_list(), on)) * other.at(on)
    }

    spec done += size_of(weight)
    prove done * other.magnitude <= @magnitude * other.magnitude
    product.add_product(group, weight, other)
  }

  product
}

// Takes time in proportion to the terms alone, however many switches are on.
pub fn Polynomial.value_in(self, on: Set<Switch>) -> i128 {
  spec setting = SpecSet.of(on.keys())
  claim result == @at(setting)
  claim size_of(result) <= @magnitude

  var total: i128 = 0
  for group, weight in @weights {
    invariant size_of(total) + magnitude_of(_rest.entry_list()) <= @magnitude
    invariant total + value_of(_rest.entry_list(), setting) == @at(setting)

    prove group.all(switch => on.has(switch)) == is_all_on(group, setting)
    if group.all(switch => on.has(switch)) { total += weight }
  }

  total
}

// Returns (low, high), by counting each term only in the direction of its sign.
pub fn Polynomial.bounds(self) -> (i128, i128) {
  claim every on: SpecSet<Switch> { result.0 <= @at(on) <= result.1 }
  claim -@magnitude <= result.0 <= result.1 <= @magnitude
  claim result.1 - result.0 == spread_of(@weights.entry_list())

  var low: i128 = 0, high: i128 = 0
  for group, weight in @weights {
    invariant low - magnitude_of(_rest.entry_list()) >= -@magnitude
    invariant high - low + spread_of(_rest.entry_list()) == spread_of(@weights.entry_list())
    invariant low <= high and high + magnitude_of(_rest.entry_list()) <= @magnitude

    if group.is_empty() or weight < 0 { low += weight }
    if group.is_empty() or weight > 0 { high += weight }
  }

  (low, high)
}

pub proof fn constant_and_spread(polynomial: Polynomial) {
  spec constant = polynomial.weights.get([]) else 0
  claim polynomial.at(SpecSet()) == constant
  claim polynomial.magnitude == size_of(constant) + spread_of(polynomial.weights.entry_list())

  terms = polynomial.weights.entry_list()
  if terms.find_where(term => term.key.is_empty()) is some(at) {
    sum_differs_at(terms, at, term => share(term.key, term.value, SpecSet()), _ => 0)
    sum_differs_at(
      terms,
      at,
      term => size_of(term.value),
      term => if term.key.is_empty() { 0 } else { size_of(term.value) },
    )
  }
}

// Only the polynomial's own switches matter, and not the order in which a setting has them.
pub proof fn same_value(polynomial: Polynomial, a: SpecSet<Switch>, b: SpecSet<Switch>) {
  require every group, _ in polynomial.weights {
    every switch in group { a.has(switch) == b.has(switch) }
  }

  claim polynomial.at(a) == polynomial.at(b)
}
