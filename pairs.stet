// Rewrites a score so that no term has more than two switches, which is the form (QUBO) that most
// outside optimizers take.

pub module

must not panic
must terminate

import ./scores { NumberingError, Score, Switch, TooLarge }
import ./src/groups { agree_below, group_of, is_group }
import ./src/numbering { check_count, number_limit }
import ./src/polynomial { share, size_of }
import ./src/reducer { are_numbered, are_right, fits_unshared, is_in_pairs, rises_unless }
import ./src/substitution { with_switch }

// A new switch that stands for "both `first` and `second` are on", which may be earlier helpers.
pub type Helper = reducer.Helper

pub type Reduction {
  pub readonly score: Score,
  pub readonly helpers: List<Helper>,
  pub readonly first_helper: Size,
}
  claim are_numbered(@helpers, @first_helper) and @first_helper + @helpers.size <= number_limit
  claim is_in_pairs(@score.polynomial, @first_helper + @helpers.size)

pub Reduction is Equal

// A reduced score as the tables that an optimizer takes, each in ascending order of switch. Most
// optimizers have no constant, so add it to the value that they report.
pub data Tables { switch_count: Size, constant: Int, singles: List<Single>, pairs: List<Pair> }

pub data Single { switch: Switch, weight: Int }
pub data Pair { first: Switch, second: Switch, weight: Int } where first < second

// Your switches are those below `switch_count`, and the helpers are numbered from there. The result
// is to be minimized, so if you want the highest value, negate the score before you reduce it.
pub fn reduce(score: Score, switch_count: Size) -> Reduction fails TooLarge | NumberingError {
  claim if succeeds { result.first_helper == switch_count }
  claim if succeeds {
    every term in result.score.terms() { term.switches.size <= 2 }
  }

  // No setting of the helpers does better than the original score, and a wrong one does worse.
  claim if succeeds {
    every on: SpecSet<Switch> {
      every with_helpers: SpecSet<Switch> {
        if agree_below(switch_count, on, with_helpers) {
          rises_unless(
            are_right(result.helpers, with_helpers),
            score.at(on),
            result.score.at(with_helpers),
          )
        }
      }
    }
  }

  // Some setting of the helpers gives exactly the original score.
  claim if succeeds {
    every on: SpecSet<Switch> {
      agree_below(switch_count, on, completed(on, result.helpers))
        and result.score.at(completed(on, result.helpers)) == score.at(on)
    }
  }

  // It has to succeed if the count is right, and there would be room even with no helper shared.
  claim if score.depends_only_below(switch_count) {
    succeeds or not fits_unshared(score, score.terms(), switch_count)
  } else {
    fails NumberingError
  }

  check_count(score.polynomial, switch_count)
  (reduced, helpers) = reducer.reduce(score, switch_count)

  prove every on: SpecSet<Switch> {
    agree_below(switch_count, on, completed(on, helpers))
      and are_right(helpers, completed(on, helpers))
  } by {
    completing_is_right(on, helpers, switch_count)
  }

  Reduction { score: reduced, helpers, first_helper: switch_count }
}

// The number of switches, both yours and the helpers.
pub fn Reduction.switch_count(self) -> Size { @first_helper + @helpers.size }

pub fn Reduction.tables(self) -> Tables {
  claim every on: SpecSet<Switch> { result.at(on) == @score.at(on) }

  // An optimizer can index by any of these switches, and no entry overwrites another.
  claim result.switch_count == @first_helper + @helpers.size
  claim every single in result.singles { single.switch < result.switch_count }
  claim every pair in result.pairs { pair.first < pair.second < result.switch_count }
  claim result.is_in_order()

  terms = @score.terms()
  var tables = Tables { switch_count: @switch_count(), constant: 0, singles: [], pairs: [] }
  for at, term in terms {
    invariant tables.switch_count == @switch_count() and tables.is_in_order()
    invariant every single in tables.singles {
      any earlier in terms[..at] { earlier.switches == [single.switch] }
    }

    invariant every pair in tables.pairs {
      any earlier in terms[..at] { earlier.switches == [pair.first, pair.second] }
    }

    invariant size_of(tables.constant) <= terms[..at].sum(each => size_of(each.weight))
    invariant every on: SpecSet<Switch> {
      tables.at(on) == terms[..at].sum(each => share(each.switches, each.weight, on))
    }

    match term.switches {
      [] => tables.constant += term.weight
      [switch] => tables.singles.push(Single { switch, weight: term.weight })
      [first, second] => tables.pairs.push(Pair { first, second, weight: term.weight })
      else => never
    }
  }

  tables
}

// Returns your setting with the helpers at their best, as a starting point for an optimizer. It
// ignores any numbers in `on` that aren't yours.
pub fn Reduction.with_helpers(self, on: [Switch]) -> List<Switch> {
  claim agree_below(@first_helper, SpecSet.of(on), SpecSet.of(result))
  claim are_right(@helpers, SpecSet.of(result))
  claim every switch in result { switch < @switch_count() }

  var setting = Set.of(@without_helpers(on))
  for at, helper in @helpers {
    invariant every switch: Switch {
      if switch < @first_helper { setting.has(switch) == on.has(switch) }
    }

    invariant every switch in setting { switch < @first_helper + at }
    invariant every earlier in @helpers[..at] {
      setting.has(earlier.switch) == (setting.has(earlier.first) and setting.has(earlier.second))
    }

    if setting.has(helper.first) and setting.has(helper.second) { setting.add(helper.switch) }
  }

  setting.keys()
}

// Returns your own switches from an optimizer's answer, in ascending order. Those are all that are
// below the count that `reduce` was given, so they include any limit's slack switches.
pub fn Reduction.without_helpers(self, on: [Switch]) -> List<Switch> {
  claim is_group(result)
  claim every switch: Switch {
    result.has(switch) == (on.has(switch) and switch < @first_helper)
  }

  group_of(on.filter(switch => switch < @first_helper))
}

// Returns whether an optimizer that uses floats can add up any of the weights without rounding.
pub fn Tables.is_safe_for_floats(self) -> Bool {
  spec sizes = @singles.sum(each => size_of(each.weight)) + @pairs.sum(each => size_of(each.weight))
  claim result == (size_of(@constant) + sizes <= 9_007_199_254_740_992)

  var magnitude = i128(@constant).abs()
  for at, single in @singles {
    // An importer's `claim never panics` needs this limit spelled out.
    invariant 0 <= magnitude <= (1 + at) * (1 << 63)

    magnitude += i128(single.weight).abs()
  }

  for at, pair in @pairs {
    // The same goes for this one.
    invariant 0 <= magnitude <= (1 + @singles.size + at) * (1 << 63)

    magnitude += i128(pair.weight).abs()
  }

  magnitude <= 1 << 53
}

// For claims: the value that an optimizer works out from the tables.
pub spec fn Tables.at(self, on: SpecSet<Switch>) -> Int {
  @constant
    + @singles.sum(single => if on.has(single.switch) { single.weight } else { 0 })
    + @pairs.sum(pair => if on.has(pair.first) and on.has(pair.second) { pair.weight } else { 0 })
}

// For claims: no answer has a lower value in the tables.
pub spec fn is_best(tables: Tables, answer: [Switch]) -> Bool {
  every other: SpecSet<Switch> { tables.at(SpecSet.of(answer)) <= tables.at(other) }
}

// For claims: each table is in ascending order of switch, with no repeats.
pub spec fn Tables.is_in_order(self) -> Bool {
  @singles.strictly_sorted((a, b) => a.switch < b.switch)
    and @pairs.strictly_sorted((a, b) => (a.first, a.second) < (b.first, b.second))
}

// For claims: the setting with each helper set from its two switches.
pub spec fn completed(on: SpecSet<Switch>, helpers: [Helper]) -> SpecSet<Switch> {
  last = helpers.last() else return on
  earlier = completed(on, helpers[..helpers.size - 1])
  with_switch(earlier, last.switch, earlier.has(last.first) and earlier.has(last.second))
}

proof fn completing_is_right(on: SpecSet<Switch>, helpers: [Helper], first: Int) {
  require are_numbered(helpers, first)
  claim agree_below(first, on, completed(on, helpers))
  claim are_right(helpers, completed(on, helpers))

  if not helpers.is_empty() { completing_is_right(on, helpers[..helpers.size - 1], first) }
}
