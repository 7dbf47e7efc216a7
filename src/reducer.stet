// Rosenberg's reduction. It replaces a pair of switches by a helper in the long terms that have
// both, and adds a penalty for setting the helper to anything but their product.

import ../scores { NumberingError, Score, Term, TooLarge }
import ./counted_terms { CountedTerms }
import ./groups { Switch, is_group }
import ./numbering { new_switch, number_limit }
import ./polynomial { Polynomial, share, size_of }

// A helper is right when it's on exactly if both of its switches are. A wrong one costs at least
// the penalty, which is more than the terms that it's in could gain.
pub data Helper { switch: Switch, first: Switch, second: Switch, penalty: Int }
  where first < second < switch

pub spec fn Helper.is_right(self, on: SpecSet<Switch>) -> Bool {
  on.has(@switch) == (on.has(@first) and on.has(@second))
}

pub spec fn are_right(helpers: [Helper], on: SpecSet<Switch>) -> Bool {
  every helper in helpers { helper.is_right(on) }
}

pub spec fn are_numbered(helpers: [Helper], first: Int) -> Bool {
  every at, helper in helpers { helper.switch == first + at }
}

// A value stays the same if the helpers are right, and otherwise it rises.
pub spec fn rises_unless(are_helpers_right: Bool, before: Int, after: Int) -> Bool {
  if are_helpers_right { after == before } else { after > before }
}

// No term has more than two switches, and they're all below the count.
pub spec fn is_in_pairs(polynomial: Polynomial, count: Int) -> Bool {
  polynomial.terms_are_below(count) and every group, _ in polynomial.weights { group.size <= 2 }
}

// How many switches the terms have beyond two each. Every helper takes at least one of those away.
pub spec fn excess(terms: [Term]) -> Int { terms.sum(term => max(term.switches.size - 2, 0)) }

// The most that the helpers' penalties can add up to, which is when no helper is shared.
pub spec fn most_penalties(terms: [Term]) -> Int {
  claim result >= 0

  terms.sum(term => (size_of(term.weight) + 1) * max(term.switches.size - 2, 0))
}

// The helpers' numbers and penalties would fit even if no helper were shared.
pub spec fn fits_unshared(score: Score, terms: [Term], switch_count: Int) -> Bool {
  switch_count + excess(terms) <= number_limit
    and score.magnitude() + 8 * most_penalties(terms) <= Int.max_value()
}

pub fn reduce(score: Score, switch_count: Size) -> (Score, List<Helper>)
    fails TooLarge | NumberingError {
  proved require score.polynomial.terms_are_below(switch_count)
  claim if succeeds { are_numbered(result.1, switch_count) }
  claim if succeeds {
    switch_count + result.1.size <= number_limit
      and is_in_pairs(result.0.polynomial, switch_count + result.1.size)
  }

  claim if succeeds {
    every on: SpecSet<Switch> {
      rises_unless(are_right(result.1, on), score.at(on), result.0.at(on))
    }
  }

  claim if fits_unshared(score, score.terms(), switch_count) { succeeds }

  var terms = CountedTerms(score.terms())
  spec original = terms.list

  // Only the finished score has to fit, since a penalty may cancel some of the other terms.
  var helpers = List<Helper>(), reduced = Polynomial(), new_count = switch_count
  while terms.next_pair() is some(((first, second), positions)) {
    // The terms' excess runs out long before the numbers do, but `stet add` can't see that.
    decreases number_limit - new_count
    invariant terms_are_below(terms.list, new_count) and is_in_pairs(reduced, new_count)
    invariant reduced.magnitude <= helpers.size * 8 * Int.max_value()
    invariant reduced.magnitude + 8 * most_penalties(terms.list) <= 8 * most_penalties(original)
    invariant helpers.size + excess(terms.list) <= excess(original)
    invariant sizes(terms.list) == score.magnitude()
    invariant are_numbered(helpers, switch_count) and new_count == switch_count + helpers.size
    invariant every on: SpecSet<Switch> {
      rises_unless(are_right(helpers, on), score.at(on), total(terms.list, on) + reduced.at(on))
    }

    prove excess(terms.list) >= 1
    switch = new_switch(edit new_count)
    most_gained = replace_pair(edit terms, positions, first, second, switch)
    prove reduced.magnitude >= 0
    prove most_penalties(terms.list) >= 0
    prove most_gained + 1 <= most_penalties(original)
    helper = Helper {
      switch,
      first,
      second,
      penalty: Int.of(most_gained + 1) else fail TooLarge {},
    }

    add_penalty(edit reduced, helper)
    helpers.push(helper)
  }

  add_terms(edit reduced, terms.list)
  (Score.checked(reduced), helpers)
}

// Returns the most that the terms could fall by if the helper were wrong. One that's wrongly on can
// only gain their negative weights, and one that's wrongly off can only save their positive ones.
fn replace_pair(
  edit terms: CountedTerms,
  positions: [Size],
  first: Switch,
  second: Switch,
  helper: Switch,
) -> i128 {
  proved require first < second, terms_are_below(terms.list, helper)
  proved require every at in positions { at < terms.list.size }
  proved require any at in positions { is_long_with(terms.list[at].switches, first, second) }
  claim 0 <= result <= positions.size * (1 << 63)
  claim terms_are_below(terms.list, helper + 1) and excess(terms.list) < excess(old terms.list)
  claim result + 1 <= most_penalties(old terms.list) - most_penalties(terms.list)
  claim sizes(terms.list) == sizes(old terms.list)
  claim every on: SpecSet<Switch> {
    if on.has(helper) == (on.has(first) and on.has(second)) {
      total(terms.list, on) == total(old terms.list, on)
    } else {
      total(terms.list, on) >= total(old terms.list, on) - result
    }
  }

  var positive: i128 = 0, negative: i128 = 0
  for done, at in positions {
    invariant positive >= 0 and negative >= 0 and positive + negative <= done * (1 << 63)
    invariant sizes(terms.list) == sizes(old terms.list)
    invariant positive + negative + excess(old terms.list) - excess(terms.list)
      <= most_penalties(old terms.list) - most_penalties(terms.list)

    invariant terms.list.size == old terms.list.size and terms_are_below(terms.list, helper + 1)
    invariant every term in terms.list {
      not (term.switches.has(first) and term.switches.has(helper))
    }

    invariant excess(terms.list) < excess(old terms.list)
      or (terms.list == old terms.list and any later in positions[done..] {
        is_long_with(terms.list[later].switches, first, second)
      })

    invariant every on: SpecSet<Switch> {
      if on.has(helper) == (on.has(first) and on.has(second)) {
        total(terms.list, on) == total(old terms.list, on)
      } else {
        total(terms.list, on)
          >= total(old terms.list, on) - if on.has(helper) { negative } else { positive }
      }
    }

    Term { weight, switches } = terms.list[at]
    if switches.size <= 2 or not switches.has(first) or not switches.has(second) { continue }
    if weight > 0 { positive += weight } else { negative -= weight }
    shorten(edit terms, at, with_helper(switches, first, second, helper))
  }

  max(positive, negative)
}

fn shorten(edit terms: CountedTerms, at: Size, take shorter: List<Switch>) {
  proved require at < terms.list.size, is_group(shorter)
  proved require max(shorter.size, 2) < terms.list[at].switches.size
  spec before = old terms.list
  spec weight = before[at].weight
  claim terms.list == before.with_item_at(at, Term { weight, switches: old shorter })
  claim sizes(terms.list) == sizes(before) and excess(terms.list) < excess(before)
  claim size_of(weight) + excess(before) - excess(terms.list)
    <= most_penalties(before) - most_penalties(terms.list)

  terms.set_switches(at, shorter)
}

// The helper has the highest number so far, so the switches stay in order.
fn with_helper(group: [Switch], first: Switch, second: Switch, helper: Switch) -> List<Switch> {
  proved require is_group(group), first < second, group.has(first), group.has(second)
  proved require every switch in group { switch < helper }
  claim is_group(result) and result.size < group.size
  claim every switch: Switch {
    result.has(switch)
      == (switch == helper or (group.has(switch) and switch != first and switch != second))
  }

  group.filter(switch => switch != first and switch != second) + [helper]
}

// For a helper h of a and b, ab - 2ah - 2bh + 3h is 0 if h is right, and otherwise 1 or 3.
fn add_penalty(edit reduced: Polynomial, helper: Helper) {
  proved require helper.penalty >= 0, reduced.magnitude + 8 * helper.penalty <= i128.max_value()
  claim reduced.magnitude <= old reduced.magnitude + 8 * helper.penalty
  claim if is_in_pairs(old reduced, helper.switch) { is_in_pairs(reduced, helper.switch + 1) }
  claim every on: SpecSet<Switch> {
    if helper.is_right(on) {
      reduced.at(on) == (old reduced).at(on)
    } else {
      reduced.at(on) >= (old reduced).at(on) + helper.penalty
    }
  }

  penalty = i128(helper.penalty)
  reduced.add_term([helper.first, helper.second], penalty)
  reduced.add_term([helper.first, helper.switch], -2 * penalty)
  reduced.add_term([helper.second, helper.switch], -2 * penalty)
  reduced.add_term([helper.switch], 3 * penalty)
}

fn add_terms(edit reduced: Polynomial, terms: [Term]) {
  proved require reduced.magnitude + terms.size * (1 << 63) <= i128.max_value()
  proved require every term in terms { is_group(term.switches) }
  claim reduced.magnitude <= old reduced.magnitude + sizes(terms)
  claim every group, _ in reduced.weights {
    (old reduced).weights.has(group) or any term in terms { term.switches == group }
  }

  claim every on: SpecSet<Switch> { reduced.at(on) == (old reduced).at(on) + total(terms, on) }

  for at, term in terms {
    invariant reduced.magnitude <= old reduced.magnitude + sizes(terms[..at])
    invariant reduced.magnitude <= old reduced.magnitude + at * (1 << 63)

    reduced.add_term(term.switches, term.weight)
  }
}

spec fn terms_are_below(terms: [Term], count: Int) -> Bool {
  every term in terms {
    every switch in term.switches { switch < count }
  }
}

spec fn is_long_with(group: [Switch], first: Switch, second: Switch) -> Bool {
  group.size > 2 and group.has(first) and group.has(second)
}

spec fn sizes(terms: [Term]) -> Int { terms.sum(term => size_of(term.weight)) }

spec fn total(terms: [Term], on: SpecSet<Switch>) -> Int {
  terms.sum(term => share(term.switches, term.weight, on))
}
