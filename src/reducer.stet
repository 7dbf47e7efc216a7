// Rosenberg's reduction. It replaces a pair of switches by a helper in the long terms that have
// both, and adds a penalty for setting the helper to anything but their product.

import ../scores { NumberingError, Score, Term, TooLarge }
import ./groups { Switch, group_of }
import ./numbering { new_switch }
import ./pair_counts { PairCounts }
import ./polynomial { Polynomial, share, size_of }

// A helper is right when it's on exactly if both of its switches are. A wrong one costs at least
// the penalty, which is more than the terms that it's in could gain.
pub data Helper { switch: Switch, first: Switch, second: Switch, penalty: Int }
  where first < second < switch

pub spec fn Helper.is_right(self, on: SpecSet<Switch>) -> Bool {
  on.has(@switch) == (on.has(@first) and on.has(@second))
}

pub spec fn are_right(helpers: [Helper], on: SpecSet<Switch>) -> Bool {
  every helper in helpers { helper.is_right(on) }
}

pub spec fn are_numbered(helpers: [Helper], first: Int) -> Bool {
  every at, helper in helpers { helper.switch == first + at }
}

// A value stays the same if the helpers are right, and otherwise it rises.
pub spec fn rises_unless(are_helpers_right: Bool, before: Int, after: Int) -> Bool {
  if are_helpers_right { after == before } else { after > before }
}

pub fn reduce(score: Score, switch_count: Size) -> (Score, List<Helper>)
    fails TooLarge | NumberingError {
  claim if succeeds { are_numbered(result.1, switch_count) }
  claim if succeeds {
    every on: SpecSet<Switch> {
      rises_unless(are_right(result.1, on), score.at(on), result.0.at(on))
    }
  }

  var terms = score.terms(), counts = PairCounts()
  for at, term in terms { counts.add(term.switches, at) }

  // Only the finished score has to fit, since a penalty may cancel some of the other terms.
  var helpers = List<Helper>(), reduced = Polynomial(), new_count = switch_count
  while counts.next_pair() is some(((first, second), positions)) {
    invariant reduced.magnitude <= helpers.size * 8 * Int.max_value()
    invariant are_numbered(helpers, switch_count) and new_count == switch_count + helpers.size
    invariant every on: SpecSet<Switch> {
      rises_unless(are_right(helpers, on), score.at(on), total(terms, on) + reduced.at(on))
    }

    switch = new_switch(edit new_count)
    most_gained = replace_pair(edit terms, edit counts, positions, first, second, switch)
    helper = Helper {
      switch,
      first,
      second,
      penalty: most_gained.checked_add(1) else fail TooLarge {},
    }

    add_penalty(edit reduced, helper)
    helpers.push(helper)
  }

  add_terms(edit reduced, terms)
  (Score.checked(reduced), helpers)
}

// Returns the most that the terms could fall by if the helper were wrong. One that's wrongly on can
// only gain their negative weights, and one that's wrongly off can only save their positive ones.
fn replace_pair(
  edit terms: List<Term>,
  edit counts: PairCounts,
  positions: [Size],
  first: Switch,
  second: Switch,
  helper: Switch,
) -> Int {
  claim result >= 0
  claim every on: SpecSet<Switch> {
    if on.has(helper) == (on.has(first) and on.has(second)) {
      total(terms, on) == total(old terms, on)
    } else {
      total(terms, on) >= total(old terms, on) - result
    }
  }

  var positive = 0, negative = 0
  for at in positions {
    invariant positive >= 0 and negative >= 0
    invariant every on: SpecSet<Switch> {
      if on.has(helper) == (on.has(first) and on.has(second)) {
        total(terms, on) == total(old terms, on)
      } else {
        total(terms, on) >= total(old terms, on) - if on.has(helper) { negative } else { positive }
      }
    }

    Term { weight, switches } = terms[at]
    if switches.size <= 2 or not switches.has(first) or not switches.has(second) { continue }
    if weight > 0 { positive += weight } else { negative -= weight }

    // The helper has the highest number so far, so the switches stay in order.
    shorter = switches.filter(switch => switch != first and switch != second) + [helper]
    counts.remove(switches)
    counts.add(shorter, at)
    terms[at].switches = shorter
  }

  max(positive, negative)
}

// For a helper h of a and b, ab - 2ah - 2bh + 3h is 0 if h is right, and otherwise 1 or 3.
fn add_penalty(edit reduced: Polynomial, helper: Helper) {
  proved require helper.penalty >= 0, reduced.magnitude + 8 * helper.penalty <= i128.max_value()
  claim reduced.magnitude <= old reduced.magnitude + 8 * helper.penalty
  claim every on: SpecSet<Switch> {
    if helper.is_right(on) {
      reduced.at(on) == (old reduced).at(on)
    } else {
      reduced.at(on) >= (old reduced).at(on) + helper.penalty
    }
  }

  penalty = i128(helper.penalty)
  reduced.add_term([helper.first, helper.second], penalty)
  reduced.add_term([helper.first, helper.switch], -2 * penalty)
  reduced.add_term([helper.second, helper.switch], -2 * penalty)
  reduced.add_term([helper.switch], 3 * penalty)
}

fn add_terms(edit reduced: Polynomial, terms: [Term]) {
  proved require reduced.magnitude + terms.size * (1 << 63) <= i128.max_value()
  claim every on: SpecSet<Switch> { reduced.at(on) == (old reduced).at(on) + total(terms, on) }

  for at, term in terms {
    invariant reduced.magnitude <= old reduced.magnitude + at * (1 << 63)
    invariant every on: SpecSet<Switch> {
      reduced.at(on) == (old reduced).at(on) + total(terms[..at], on)
    }

    reduced.add_term(group_of(term.switches), term.weight)
  }
}

spec fn total(terms: [Term], on: SpecSet<Switch>) -> Int {
  terms.sum(term => share(term.switches, term.weight, on))
}
