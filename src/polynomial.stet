// The terms of a score. Weights have 128 bits here, so that a calculation can pass through numbers
// that a finished score couldn't hold.

import ./groups { Switch, is_all_on, is_group }

// The magnitude is the sum of the weights' sizes, which no value can exceed.
pub type Polynomial { pub readonly weights: Map<List<Switch>, i128>, pub readonly magnitude: i128 }
  claim @magnitude == @weights.entry_list().sum(term => size_of(term.value))
  claim every group, weight in @weights { is_group(group) and weight != 0 }

pub Polynomial is Equal

// What one term adds to the value.
pub spec fn share(group: [Switch], weight: Int, on: SpecSet<Switch>) -> Int {
  if is_all_on(group, on) { weight } else { 0 }
}

pub spec fn Polynomial.at(self, on: SpecSet<Switch>) -> Int {
  @weights.entry_list().sum(term => share(term.key, term.value, on))
}

pub spec fn size_of(weight: Int) -> Int { max(weight, -weight) }

pub fn Polynomial.new() -> Polynomial {
  claim result.weights.is_empty() and result.magnitude == 0

  Polynomial { weights: Map(), magnitude: 0 }
}

fn Polynomial.weight(self, group: [Switch]) -> i128 { @weights.get(group) else 0 }

pub fn Polynomial.add_term(edit self, take group: List<Switch>, weight: i128) {
  proved require is_group(group)
  claim every on: SpecSet<Switch> { @at(on) == (old self).at(on) + share(old group, weight, on) }
  claim @magnitude <= old @magnitude + size_of(weight)

  before = @weight(group)
  after = before + weight
  @magnitude += after.abs() - before.abs()
  if after == 0 { @weights.swap_remove(group) } else { @weights.put(group, after) }
}

pub fn Polynomial.value(self, on: Set<Switch>) -> i128 {
  claim result == @at(SpecSet.of(on.keys()))

  var total: i128 = 0
  for group, weight in @weights {
    if group.all(switch => on.has(switch)) { total += weight }
  }

  total
}
