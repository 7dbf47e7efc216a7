// The proof that a polynomial's values decide its terms. Turn on just the switches of one group.
// The value is then that group's weight, plus the weights of smaller groups, which agree by
// induction.

import ./groups { Switch, is_group }
import ./polynomial { Entry, Polynomial, share }

pub proof fn values_decide_terms(a: Polynomial, b: Polynomial) {
  require every on: SpecSet<Switch> { a.at(on) == b.at(on) }
  claim a == b

  prove every group, _ in a.weights { a.weights.get(group) == b.weights.get(group) } by {
    same_weight(a, b, group)
  }

  prove every group, _ in b.weights { a.weights.get(group) == b.weights.get(group) } by {
    same_weight(a, b, group)
  }

  permutation_of_equal_maps(a.weights, b.weights)
}

proof fn same_weight(a: Polynomial, b: Polynomial, group: List<Switch>) {
  require every on: SpecSet<Switch> { a.at(on) == b.at(on) }
  require is_group(group)
  claim a.weights.get(group) == b.weights.get(group)
  decreases group.size

  (left, right) = (a.weights.entry_list(), b.weights.entry_list())
  prove every term in left {
    if share_within(term, group) != 0 { right.has(term) }
  } by {
    part_is_smaller(term.key, group)
    same_weight(a, b, term.key)
  }

  prove every term in right {
    if share_within(term, group) != 0 { left.has(term) }
  } by {
    part_is_smaller(term.key, group)
    same_weight(a, b, term.key)
  }

  same_sums(left, right, group)
  value_at_group(a, group)
  value_at_group(b, group)
}

pub proof fn switches_in_terms_matter(polynomial: Polynomial, switch: Switch) {
  claim polynomial.has(switch) == not polynomial.ignores(switch)

  if polynomial.ignores(switch) {
    prove every group, _ in polynomial.weights { not group.has(switch) } by {
      if group.has(switch) { ignored_switch_has_no_term(polynomial, switch, group) }
    }
  }
}

// A switch that never changes the value isn't in any term.
pub proof fn ignored_switch_has_no_term(
  polynomial: Polynomial,
  switch: Switch,
  group: List<Switch>,
) {
  require polynomial.ignores(switch), is_group(group), group.has(switch)
  claim not polynomial.weights.has(group)
  decreases group.size

  terms = polynomial.weights.entry_list()
  others = SpecSet.of(group).without(switch)
  prove every term in terms {
    if share_within(term, group) != 0 { not term.key.has(switch) }
  } by {
    part_is_smaller(term.key, group)
    if term.key.has(switch) { ignored_switch_has_no_term(polynomial, switch, term.key) }
  }

  sum_same(terms, term => share_within(term, group), term => share(term.key, term.value, others))
  value_at_group(polynomial, group)
}

// What a term adds when just this group is on, unless it's the group's own term.
spec fn share_within(term: Entry, group: [Switch]) -> Int {
  if term.key == group { 0 } else { share(term.key, term.value, SpecSet.of(group)) }
}

proof fn value_at_group(polynomial: Polynomial, group: List<Switch>) {
  claim polynomial.at(SpecSet.of(group))
    == polynomial.weights.entry_list().sum(term => share_within(term, group))
      + (polynomial.weights.get(group) else 0)

  terms = polynomial.weights.entry_list()
  on = SpecSet.of(group)
  if terms.find_where(term => term.key == group) is some(at) {
    sum_differs_at(
      terms,
      at,
      term => share(term.key, term.value, on),
      term => share_within(term, group),
    )
  }
}

proof fn same_sums(left: [Entry], right: [Entry], group: [Switch]) {
  require left.all_distinct(term => term.key), right.all_distinct(term => term.key)
  require every term in left {
    if share_within(term, group) != 0 { right.has(term) }
  }

  require every term in right {
    if share_within(term, group) != 0 { left.has(term) }
  }

  claim left.sum(term => share_within(term, group)) == right.sum(term => share_within(term, group))
  decreases left.size

  last = left.last() else return
  if right.find(last) is some(at) {
    same_sums(left[..left.size - 1], right.without(at), group)
  } else {
    same_sums(left[..left.size - 1], right, group)
  }
}

proof fn part_is_smaller(part: [Switch], whole: [Switch]) {
  require is_group(part), is_group(whole), every switch in part { whole.has(switch) }
  claim part.size < whole.size or part == whole
  decreases whole.size

  last = part.last() else return
  if last == whole[whole.size - 1] {
    part_is_smaller(part[..part.size - 1], whole[..whole.size - 1])
  } else {
    part_is_smaller(part, whole[..whole.size - 1])
  }
}
