// Gathers a prepared problem's pins, and prepares what's left of the problem once they're put in.

part of problems

// Returns the earlier pins together with those in the list, or none if the list has no new one.
fn Prepared.gather_pins(self, list: [(Str, Bool)]) -> Map<Switch, Bool>? fails ProblemError {
  var pins = copy @pins, has_new = false
  for at, (name, is_on) in list {
    invariant @can_pin_all(list[..at]) and @adds_pins(list[..at], pins)
    invariant every switch, _ in pins { switch < @problem.names.size }
    invariant has_new == any done in list[..at] { not @has_pin(done) }

    switch = @problem.names.position(name) else fail :no_such_switch(name)
    if pins.get(switch) is some(earlier) {
      if earlier != is_on { fail :pinned_the_other_way(name) }
    } else {
      pins[switch] = is_on
      has_new = true
    }
  }

  if has_new { pins } else { none }
}

// Starts from the problem and not from its tables, since a switch that was evident may not be now.
fn prepare_pinned(problem: Problem, take pins: Map<Switch, Bool>) -> Prepared fails ProblemError {
  proved require every switch, _ in pins { switch < problem.names.size }

  rest = problem.given(pins)
  packed = preparing.prepare(rest)
  spec plain = packed
  pinned = packed.with_pins(pins)
  proof pins_carry_over(pinned, problem, pins, plain, rest)
  Prepared { problem, pins, packed: pinned }
}

// Returns the problem with the pins put into its objective and its rules.
fn Problem.given(self, pins: Map<Switch, Bool>) -> Problem {
  claim identical(result.names, @names) and is_given(result, self, pins)
  claim every switch, _ in pins { switch >= @names.size or is_idle(switch, result) }

  rules = @rules.map(rule => Rule { ..rule, demand: rule.demand.given(pins) })
  Problem { ..self, objective: @objective.given(pins), rules }
}

// For claims: the switch with this name is already pinned this way.
pub spec fn Prepared.has_pin(self, pin: (Str, Bool)) -> Bool {
  @problem.names.position(pin.0) is some(switch) and @pins.get(switch) == pin.1
}

// For claims: the switch exists, and isn't pinned the other way, already or earlier in the list.
pub spec fn Prepared.can_pin(self, pin: (Str, Bool), earlier: [(Str, Bool)]) -> Bool {
  reversed = (pin.0, not pin.1)
  @problem.names.has(pin.0) and not @has_pin(reversed) and not earlier.has(reversed)
}

pub spec fn Prepared.can_pin_all(self, list: [(Str, Bool)]) -> Bool {
  every at, pin in list { @can_pin(pin, list[..at]) }
}

// For claims: the pins are just the earlier ones and those in the list.
pub spec fn Prepared.adds_pins(self, list: [(Str, Bool)], pins: Map<Switch, Bool>) -> Bool {
  every switch, name in @problem.names.keys() {
    every is_on: Bool {
      (pins.get(switch) == is_on) == (@pins.get(switch) == is_on or list.has((name[..], is_on)))
    }
  }
}

// The rest judges any setting as the problem would, had it been changed to obey the pins.
spec fn is_given(rest: Problem, problem: Problem, pins: Map<Switch, Bool>) -> Bool {
  every on: SpecSet<Switch> {
    rest.allows(on) == problem.allows(overridden(on, pins))
      and rest.cost_at(on) == problem.cost_at(overridden(on, pins))
  }
}

// Tables for what's left of a problem, once its pins are put in, solve the whole.
proof fn pins_carry_over(
  pinned: Packed,
  problem: Problem,
  pins: Map<Switch, Bool>,
  packed: Packed,
  rest: Problem,
) {
  require is_given(rest, problem, pins),
    solves(packed, rest, Map()),
    pinned.is_pinned_form_of(packed, pins)
  claim solves(pinned, problem, pins)

  prove every answer: List<Switch> {
    every chosen: SpecSet<Switch> {
      every on: SpecSet<Switch> {
        if is_best(pinned.tables, answer)
            and pinned.stands_for(answer, chosen)
            and problem.allows(on)
            and respects(on, pins) {
          problem.allows(chosen)
            and problem.cost_at(chosen) <= problem.cost_at(on)
            and problem.cost_at(chosen) == pinned.tables.at(SpecSet.of(answer))
        }
      }
    }
  } by {
    spec unpinned = chosen.filter(switch => not pins.has(switch))
    prove packed.stands_for(answer, unpinned)
    costs_alike(problem, chosen, overridden(unpinned, pins))
    costs_alike(problem, on, overridden(on, pins))
  }
}

proof fn costs_alike(problem: Problem, a: SpecSet<Switch>, b: SpecSet<Switch>) {
  require agree_below(problem.names.size, a, b)
  claim problem.allows(a) == problem.allows(b) and problem.cost_at(a) == problem.cost_at(b)

  judged_alike(problem.rules, problem.names.size, a, b)
}
