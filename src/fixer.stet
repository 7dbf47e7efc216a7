// Fixes evident switches one at a time. Fixing one rewrites only the terms that have it, which may
// merge with others, and then their switches get another look.

import ../scores { Score }
import ./effect_ranges { EffectRanges, has_nothing_evident, is_undecided }
import ./effect_ranges { values_decide_what_is_evident }
import ./groups { Switch, is_group }
import ./polynomial { Polynomial, same_value, share, size_of }
import ./substitution { overridden, with_switch }

type Fixer {
  ranges: EffectRanges,
  // What's left of each term's group. Terms that have merged have the same one.
  groups: List<List<Switch>>,
  // The positions in `groups` that had each switch at the start.
  positions: Map<Switch, List<Size>>,
  pending: Worklist,
}
  claim every group in @groups { is_group(group) }
  claim every group, _ in @ranges.polynomial.weights { @groups.has(group) }
  claim every at, group in @groups {
    every switch in group { is_listed(@positions, switch, at) }
  }

  claim every _, list in @positions {
    every at in list { at < @groups.size }
  }

// A switch waits only once, or fixing a long term would queue the square of its length.
type Worklist { order: Deque<Switch> = Deque(), waiting: Set<Switch> = Set() }
  claim every switch in @waiting { @order.items().has(switch) }

pub fn evident_settings(score: Score) -> Map<Switch, Bool> {
  claim every on: SpecSet<Switch> { score.at(overridden(on, result)) <= score.at(on) }

  claim every rest: Polynomial {
    if is_rest_of(rest, score, result) { has_nothing_evident(rest) }
  }

  var fixer = Fixer(score), fixed = Map<Switch, Bool>()
  while fixer.pending.next() is some(switch) {
    decreases (fixer.length(), fixer.pending.order.size)
    invariant every switch, _ in fixed { not fixer.has(switch) }
    invariant every switch: Switch { fixer.is_seen_to(switch) }
    invariant every on: SpecSet<Switch> {
      fixer.at(on) == score.at(overridden(on, fixed)) and fixer.at(on) <= score.at(on)
    }

    if fixed.has(switch) { continue }
    is_on = fixer.ranges.evident_setting(switch) else continue
    fixer.fix(switch, is_on)
    spec earlier = fixed
    fixed[switch] = is_on
    prove every on: SpecSet<Switch> {
      score.at(overridden(on, fixed))
        == score.at(overridden(with_switch(on, switch, is_on), earlier))
    } by {
      same_value(
        score.polynomial,
        overridden(on, fixed),
        overridden(with_switch(on, switch, is_on), earlier),
      )
    }
  }

  prove has_nothing_evident(fixer.ranges.polynomial)
  prove every rest: Polynomial {
    if is_rest_of(rest, score, fixed) { has_nothing_evident(rest) }
  } by {
    values_decide_what_is_evident(fixer.ranges.polynomial, rest)
  }

  fixed
}

pub spec fn is_rest_of(rest: Polynomial, score: Score, fixed: Map<Switch, Bool>) -> Bool {
  every on: SpecSet<Switch> { rest.at(on) == score.at(overridden(on, fixed)) }
}

// The terms are taken in their listed order, so that equal scores break ties in the same way.
fn Fixer.new(score: Score) -> Fixer {
  claim every on: SpecSet<Switch> { result.at(on) == score.at(on) }
  claim every switch: Switch { result.is_seen_to(switch) }

  terms = score.terms()
  var fixer = Fixer { ranges: EffectRanges(), groups: [], positions: Map(), pending: Worklist {} }
  for at, term in terms {
    invariant fixer.magnitude() <= terms[..at].sum(each => size_of(each.weight))
    invariant every on: SpecSet<Switch> {
      fixer.at(on) == terms[..at].sum(each => share(each.switches, each.weight, on))
    }

    fixer.add_term(term.switches, term.weight)
  }

  fixer
}

fn Fixer.add_term(edit self, group: List<Switch>, weight: Int) {
  proved require is_group(group), @magnitude() + size_of(weight) <= Int.max_value()
  claim @keeps_up_with(old self)
  claim @magnitude() <= (old self).magnitude() + size_of(weight)
  claim every on: SpecSet<Switch> { @at(on) == (old self).at(on) + share(group, weight, on) }

  list_position(edit @positions, group, @groups.size)
  @groups.push(group)
  @ranges.add_term(group, weight)
  @pending.add(group)
}

fn Fixer.fix(edit self, switch: Switch, is_on: Bool) {
  claim every on: SpecSet<Switch> { @at(on) == (old self).at(with_switch(on, switch, is_on)) }
  claim @is_progress_from(old self) and @keeps_up_with(old self)
  claim not @has(switch) and every other: Switch { (old self).has(other) or not @has(other) }

  positions = copy (@positions.get(switch) else [])
  for done, at in positions {
    invariant every other, group in @groups {
      if group.has(switch) { positions[done..].has(other) }
    }

    // Each rewrite leaves the value alone wherever the switch is as it's being fixed.
    invariant every on: SpecSet<Switch> {
      @at(with_switch(on, switch, is_on)) == (old self).at(with_switch(on, switch, is_on))
    }

    @fix_in_term(at, switch, is_on)
  }

  prove every group, _ in @ranges.polynomial.weights { not group.has(switch) }
  prove every on: SpecSet<Switch> { @at(on) == @at(with_switch(on, switch, is_on)) }
}

fn Fixer.fix_in_term(edit self, at: Size, switch: Switch, is_on: Bool) {
  proved require at < @groups.size
  claim @is_progress_from(old self) and @keeps_up_with(old self)
  claim every other: Switch { (old self).has(other) or not @has(other) }
  claim @groups.size == old @groups.size and not @groups[at].has(switch)
  claim every other, group in @groups { other == at or group == (old @groups)[other] }
  claim every on: SpecSet<Switch> {
    @at(with_switch(on, switch, is_on)) == (old self).at(with_switch(on, switch, is_on))
  }

  group = copy @groups[at]
  if not group.has(switch) { return }
  weight = @ranges.polynomial.weight(group)
  @ranges.add_term(group, -weight)
  @groups[at] = if is_on { group.filter(other => other != switch) } else { [] }
  if is_on { @ranges.add_term(@groups[at], weight) }
  @pending.add(group)
}

fn list_position(edit positions: Map<Switch, List<Size>>, group: [Switch], at: Size) {
  claim every switch in group { is_listed(positions, switch, at) }
  claim every switch, list in old positions {
    every other in list { is_listed(positions, switch, other) }
  }

  claim every switch, list in positions {
    every other in list { other == at or is_listed(old positions, switch, other) }
  }

  for switch in group { positions.get_or_insert(switch, []).push(at) }
}

fn Worklist.add(edit self, group: [Switch]) {
  claim every switch: Switch {
    @waiting.has(switch) == ((old @waiting).has(switch) or group.has(switch))
  }

  for switch in group {
    if @waiting.add(switch) { @order.push_back(switch) }
  }
}

fn Worklist.next(edit self) -> Switch? {
  claim if result is none { @waiting.is_empty() } else { @order.size < old @order.size }
  claim every switch in old @waiting { @waiting.has(switch) or result == switch }

  switch = try @order.pop_front()
  @waiting.swap_remove(switch)
  switch
}

spec fn Fixer.at(self, on: SpecSet<Switch>) -> Int { @ranges.polynomial.at(on) }

spec fn Fixer.magnitude(self) -> Int { @ranges.polynomial.magnitude }

spec fn Fixer.has(self, switch: Switch) -> Bool {
  any group in @groups { group.has(switch) }
}

// The switch is gone, or has no evident setting, or will get another look.
spec fn Fixer.is_seen_to(self, switch: Switch) -> Bool {
  not @has(switch) or is_undecided(@ranges.polynomial, switch) or @pending.waiting.has(switch)
}

spec fn Fixer.keeps_up_with(self, earlier: Fixer) -> Bool {
  every switch: Switch { @is_seen_to(switch) or not earlier.is_seen_to(switch) }
}

spec fn Fixer.length(self) -> Int { @groups.sum(group => group.size) }

// More switches are only queued when a term has got shorter, so fixing comes to an end.
spec fn Fixer.is_progress_from(self, earlier: Fixer) -> Bool {
  @length() < earlier.length()
    or (@length() == earlier.length() and @pending.order.size == earlier.pending.order.size)
}

spec fn is_listed(positions: Map<Switch, List<Size>>, switch: Switch, at: Int) -> Bool {
  positions.get(switch) is some(list) and any each in list { each == at }
}
