// Fixes evident switches one at a time. Fixing one rewrites only the terms that have it, which may
// merge with others, and then their switches get another look.
//
// Rewriting a long term for each of its switches would take the square of its length. So it keeps a
// few switches that are fixed on, until nothing else is evident. A term that's lost, or has just
// one free switch, never waits like that, so a switch that's tied is still seen to be.

import ../scores { Score }
import ./effect_ranges { EffectRanges, has_nothing_evident, is_undecided }
import ./effect_ranges { values_decide_what_is_evident }
import ./groups { Switch, is_group }
import ./polynomial { Polynomial, same_value, share, size_of }
import ./substitution { overridden, respects, with_switch }
import ./uniqueness { values_decide_terms }

// A term is rewritten as soon as one in this many of its switches is fixed.
const rewrite_ratio = 8

type Fixer {
  ranges: EffectRanges,
  fixed: Map<Switch, Bool>,
  // What's left of each term's group. Terms that have merged have the same one.
  groups: List<List<Switch>>,
  // For each switch that isn't fixed, the positions in `groups` that had it at the start.
  positions: Map<Switch, List<Size>>,
  // How many fixed switches a group still has, by its position.
  lags: Map<Size, Size>,
  // The (size, position) of each group that lags, and maybe of some that have since caught up.
  backlog: Heap<(Size, Size)>,
  pending: Worklist,
}
  claim every group in @groups { is_group(group) }
  claim every group, _ in @ranges.polynomial.weights { @groups.has(group) }
  claim every at, group in @groups {
    every switch in group { @fixed.has(switch) or is_listed(@positions, switch, at) }
  }

  claim every switch, list in @positions {
    not @fixed.has(switch) and every at in list { at < @groups.size }
  }

  claim every at, _ in @lags {
    at < @groups.size and @backlog.items().has((@groups[at].size, at))
  }

// A switch waits only once, or fixing a long term would queue the square of its length.
type Worklist { order: Deque<Switch> = Deque(), waiting: Set<Switch> = Set() }
  claim every switch in @waiting { @order.items().has(switch) }

pub fn evident_settings(score: Score) -> Map<Switch, Bool> {
  claim every on: SpecSet<Switch> { score.at(overridden(on, result)) <= score.at(on) }

  claim every rest: Polynomial {
    if is_rest_of(rest, score, result) {
      has_nothing_evident(rest) and is_split(score.polynomial, result, rest)
    }
  }

  var fixer = Fixer(score)
  loop {
    decreases (fixer.positions.size, fixer.backlog.size, fixer.pending.order.size)
    invariant fixer.knows_what_lags() and every switch: Switch { fixer.is_seen_to(switch) }
    invariant every switch: Switch {
      score.polynomial.has(switch) == (fixer.fixed.has(switch) or fixer.positions.has(switch))
    }

    invariant every on: SpecSet<Switch> {
      if respects(on, fixer.fixed) { fixer.at(on) == score.at(on) }
    }

    invariant every on: SpecSet<Switch> { score.at(overridden(on, fixer.fixed)) <= score.at(on) }

    if fixer.pending.next() is some(switch) {
      if not fixer.positions.has(switch) { continue }
      is_on = fixer.ranges.evident_setting(switch) else continue
      proof still_no_worse(score, fixer.ranges.polynomial, fixer.fixed, switch, is_on)
      spec earlier = fixer.fixed
      fixer.fix(switch, is_on)
      prove every on: SpecSet<Switch> {
        score.at(overridden(on, fixer.fixed))
          == score.at(with_switch(overridden(on, earlier), switch, is_on))
      } by {
        same_value(
          score.polynomial,
          overridden(on, fixer.fixed),
          with_switch(overridden(on, earlier), switch, is_on),
        )
      }
    } else if not fixer.catch_up() {
      break
    }
  }

  prove has_nothing_evident(fixer.ranges.polynomial)
  prove every switch: Switch {
    fixer.ranges.polynomial.has(switch) == fixer.positions.has(switch)
  }

  prove every on: SpecSet<Switch> { fixer.at(on) == fixer.at(overridden(on, fixer.fixed)) } by {
    same_value(fixer.ranges.polynomial, on, overridden(on, fixer.fixed))
  }

  prove every rest: Polynomial {
    if is_rest_of(rest, score, fixer.fixed) {
      has_nothing_evident(rest) and is_split(score.polynomial, fixer.fixed, rest)
    }
  } by {
    values_decide_terms(fixer.ranges.polynomial, rest)
    values_decide_what_is_evident(fixer.ranges.polynomial, rest)
  }

  fixer.fixed
}

// The polynomial stands in for the score wherever the earlier switches are as they were fixed.
proof fn still_no_worse(
  score: Score,
  polynomial: Polynomial,
  fixed: Map<Switch, Bool>,
  switch: Switch,
  is_on: Bool,
) {
  require not fixed.has(switch)
  require every on: SpecSet<Switch> {
    if respects(on, fixed) { polynomial.at(on) == score.at(on) }
  }

  require every on: SpecSet<Switch> {
    polynomial.at(with_switch(on, switch, is_on)) <= polynomial.at(on)
  }

  require every on: SpecSet<Switch> { score.at(overridden(on, fixed)) <= score.at(on) }
  claim every on: SpecSet<Switch> {
    score.at(with_switch(overridden(on, fixed), switch, is_on)) <= score.at(on)
  }
}

pub spec fn is_rest_of(rest: Polynomial, score: Score, fixed: Map<Switch, Bool>) -> Bool {
  every on: SpecSet<Switch> { rest.at(on) == score.at(overridden(on, fixed)) }
}

// Each switch of the whole is either fixed or in the rest, and no other switch is.
pub spec fn is_split(whole: Polynomial, fixed: Map<Switch, Bool>, rest: Polynomial) -> Bool {
  every switch: Switch {
    Int(whole.has(switch)) == Int(fixed.has(switch)) + Int(rest.has(switch))
  }
}

// The terms are taken in their listed order, so that equal scores break ties in the same way.
fn Fixer.new(score: Score) -> Fixer {
  claim every on: SpecSet<Switch> { result.at(on) == score.at(on) }
  claim result.fixed.is_empty() and every switch: Switch { result.is_seen_to(switch) }
  claim every switch: Switch { result.positions.has(switch) == score.polynomial.has(switch) }

  terms = score.terms()
  var fixer = Fixer {
    ranges: EffectRanges(),
    fixed: Map(),
    groups: [],
    positions: Map(),
    lags: Map(),
    backlog: Heap(),
    pending: Worklist {},
  }

  for at, term in terms {
    invariant every switch: Switch {
      fixer.positions.has(switch) == any each in terms[..at] { each.switches.has(switch) }
    }

    invariant fixer.magnitude() <= terms[..at].sum(each => size_of(each.weight))
    invariant every on: SpecSet<Switch> {
      fixer.at(on) == terms[..at].sum(each => share(each.switches, each.weight, on))
    }

    fixer.add_term(term.switches, term.weight)
  }

  fixer
}

fn Fixer.add_term(edit self, group: List<Switch>, weight: Int) {
  proved require @fixed.is_empty()
  proved require is_group(group), @magnitude() + size_of(weight) <= Int.max_value()
  claim @keeps_up_with(old self)
  claim @magnitude() <= (old self).magnitude() + size_of(weight)
  claim every on: SpecSet<Switch> { @at(on) == (old self).at(on) + share(group, weight, on) }

  list_position(edit @positions, group, @groups.size)
  @groups.push(group)
  @ranges.add_term(group, weight)
  @pending.add(group)
}

fn Fixer.fix(edit self, switch: Switch, is_on: Bool) {
  proved require @positions.has(switch), @knows_what_lags()
  claim @knows_what_lags() and @keeps_up_with(old self)
  claim @positions.size < old @positions.size
  claim every other: Switch {
    @positions.has(other) == (other != switch and (old @positions).has(other))
  }

  claim every other: Switch {
    @fixed.get(other) == if other == switch { is_on } else { (old @fixed).get(other) }
  }

  claim every on: SpecSet<Switch> {
    if respects(on, @fixed) { @at(on) == (old self).at(on) }
  }

  positions = @positions.swap_remove(switch) else never
  @fixed[switch] = is_on
  for done, at in positions {
    invariant every other, group in @groups {
      @lags.has(other) or every each in group {
        not @fixed.has(each) or (each == switch and positions[done..].has(other))
      }
    }

    size = @groups[at].size
    lag = (@lags.get(at) else 0) + 1
    if not is_on or lag * rewrite_ratio >= size {
      @rewrite(at)
    } else {
      if not @lags.has(at) { @backlog.push((size, at), is_shorter) }
      @lags[at] = lag
    }
  }
}

// Takes the shortest term from the backlog, so that a chain of short ones doesn't keep rewriting a
// long one. Returns false if there's none.
fn Fixer.catch_up(edit self) -> Bool {
  proved require @knows_what_lags()
  claim @knows_what_lags() and @keeps_up_with(old self)
  claim if result { @backlog.size < old @backlog.size }
  claim result or (@lags.is_empty() and identical(self, old self))
  claim every on: SpecSet<Switch> {
    if respects(on, @fixed) { @at(on) == (old self).at(on) }
  }

  (_, at) = @backlog.peek() else return false
  if @lags.has(at) { @rewrite(at) }
  @backlog.pop(is_shorter)
  true
}

// Takes the fixed switches out of a term, or drops it if one of them is off.
fn Fixer.rewrite(edit self, at: Size) {
  proved require at < @groups.size
  claim @keeps_up_with(old self)
  claim @groups.size == old @groups.size and every switch in @groups[at] { not @fixed.has(switch) }
  claim every other, group in @groups { other == at or group == (old @groups)[other] }
  claim every other: Size { @lags.has(other) == (other != at and (old @lags).has(other)) }
  claim every on: SpecSet<Switch> {
    if respects(on, @fixed) { @at(on) == (old self).at(on) }
  }

  group = copy @groups[at]
  weight = @ranges.polynomial.weight(group)
  is_lost = group.any(switch => @fixed.get(switch) == false)
  @ranges.add_term(group, -weight)
  @groups[at] = if is_lost { [] } else { group.filter(switch => not @fixed.has(switch)) }
  if not is_lost { @ranges.add_term(@groups[at], weight) }
  @lags.swap_remove(at)
  @pending.add(group)
}

fn is_shorter(a: (Size, Size), b: (Size, Size)) -> Bool { a < b }

fn list_position(edit positions: Map<Switch, List<Size>>, group: [Switch], at: Size) {
  claim every switch: Switch {
    positions.has(switch) == ((old positions).has(switch) or group.has(switch))
  }

  claim every switch in group { is_listed(positions, switch, at) }
  claim every switch, list in old positions {
    every other in list { is_listed(positions, switch, other) }
  }

  claim every switch, list in positions {
    every other in list { other == at or is_listed(old positions, switch, other) }
  }

  for switch in group { positions.get_or_insert(switch, []).push(at) }
}

fn Worklist.add(edit self, group: [Switch]) {
  claim every switch: Switch {
    @waiting.has(switch) == ((old @waiting).has(switch) or group.has(switch))
  }

  for switch in group {
    if @waiting.add(switch) { @order.push_back(switch) }
  }
}

fn Worklist.next(edit self) -> Switch? {
  claim if result is none { @waiting.is_empty() }
  claim if result is not none { @order.size < old @order.size }
  claim every switch in old @waiting { @waiting.has(switch) or result == switch }

  switch = try @order.pop_front()
  @waiting.swap_remove(switch)
  switch
}

spec fn Fixer.at(self, on: SpecSet<Switch>) -> Int { @ranges.polynomial.at(on) }

spec fn Fixer.magnitude(self) -> Int { @ranges.polynomial.magnitude }

spec fn Fixer.knows_what_lags(self) -> Bool {
  every at, group in @groups {
    @lags.has(at) or every switch in group { not @fixed.has(switch) }
  }
}

// The switch is fixed, or has no evident setting, or will get another look.
spec fn Fixer.is_seen_to(self, switch: Switch) -> Bool {
  not @positions.has(switch)
    or is_undecided(@ranges.polynomial, switch)
    or @pending.waiting.has(switch)
}

spec fn Fixer.keeps_up_with(self, earlier: Fixer) -> Bool {
  every switch: Switch { @is_seen_to(switch) or not earlier.is_seen_to(switch) }
}

spec fn is_listed(positions: Map<Switch, List<Size>>, switch: Switch, at: Int) -> Bool {
  positions.get(switch) is some(list) and any each in list { each == at }
}
