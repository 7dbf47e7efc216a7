// Judges a setting of a problem's own switches. It works from the rules as they were stated, and
// never from their penalties, so slack and helpers can't mislead it.

import ../problems { Problem, ProblemError }
import ./groups { Switch, agree_below }
import ./rules { Rule, all_allow, charges_at, judged_alike }

pub data Report {
  // The names of the switches that are on, in the order that they were added.
  on: List<Text>,
  objective: Int,
  // The objective plus the charges, or minus them if the highest is wanted.
  total: Int,
  keeps_strict_rules: Bool,
  // Both strict and priced rules, in the order that they were added.
  broken: List<Broken>,
}

pub data Broken { rule: Text, miss: Int }

pub spec fn Report.is_true_of(self, problem: Problem, on: SpecSet<Switch>) -> Bool {
  @objective == problem.objective.at(on)
    and @total == problem.total_at(on)
    and @keeps_strict_rules == problem.allows(on)
    and lists_misses(@broken, problem.rules, on)
}

pub spec fn lists_misses(broken: [Broken], rules: [Rule], on: SpecSet<Switch>) -> Bool {
  missed = rules.filter(rule => rule.demand.miss_at(on) > 0)
  broken.size == missed.size and every at, rule in missed {
    broken[at].rule == rule.name and broken[at].miss == rule.demand.miss_at(on)
  }
}

// Every number in the report would be an Int.
pub spec fn can_report(problem: Problem, on: SpecSet<Switch>) -> Bool {
  Int.min_value() <= problem.total_at(on) <= Int.max_value()
    and every rule in problem.rules { rule.demand.miss_at(on) <= Int.max_value() }
}

pub fn report_on(problem: Problem, on: Set<Switch>) -> Report fails ProblemError {
  spec setting = SpecSet.of(on.keys())
  claim if succeeds {
    result.is_true_of(problem, setting) and problem.is_named(setting, result.on)
  }

  claim if succeeds {
    result.on == problem.names.keys().filter(name => result.on.has(name))
  }

  claim succeeds == can_report(problem, setting)

  objective = problem.objective.value_in(on)
  var broken = List<Broken>(), keeps_strict_rules = true, charges: i128 = 0
  for at, rule in problem.rules {
    invariant charges == charges_at(problem.rules[..at], setting)
    invariant keeps_strict_rules == all_allow(problem.rules[..at], setting)
    invariant lists_misses(broken, problem.rules[..at], setting)
    invariant every done in problem.rules[..at] { done.demand.miss_at(setting) <= Int.max_value() }

    prove charges + rule.charge_at(setting) <= charges_at(problem.rules, setting)
    miss = Int.of(rule.demand.miss(on)) else fail :rule_too_large(rule.name)
    if miss == 0 { continue }
    broken.push(Broken { rule: rule.name, miss })
    if rule.price is some(price) {
      prove rule.charge_at(setting) == miss * miss * price
      charge = (i128(miss) * miss).checked_mul(price) else fail :rule_too_large(rule.name)
      charges = charges.checked_add(charge) else fail :too_large
    } else {
      keeps_strict_rules = false
    }
  }

  total = i128(objective).checked_add(if problem.wants_highest { -charges } else { charges })
    else fail :too_large
  Report {
    on: names_of(problem.names, on),
    objective,
    total: Int.of(total) else fail :too_large,
    keeps_strict_rules,
    broken,
  }
}

fn names_of(names: Set<Text>, on: Set<Switch>) -> List<Text> {
  claim every switch, name in names.keys() { result.has(name) == on.has(switch) }
  claim result == names.keys().filter(name => result.has(name))

  var found = List<Text>()
  for switch in 0..names.size {
    invariant found == names.keys()[..switch].filter(name => is_chosen(name, names, on))

    prove is_chosen(names.keys()[switch], names, on) == on.has(switch)
    if on.has(switch) { found.push(names.key_at(switch)) }
  }

  proof filter_same(names.keys(), name => is_chosen(name, names, on), name => found.has(name))
  found
}

spec fn is_chosen(name: Text, names: Set<Text>, on: Set<Switch>) -> Bool {
  any switch, each in names.keys() { each == name and on.has(switch) }
}

pub Report is Shown {
  fn text(self) -> Text {
    var out = if @on.is_empty() { "nothing is on" } else { "on: {@on.join(", ")}" }
    out.add("\nobjective: {@objective}\ntotal: {@total}")
    out.add(if @keeps_strict_rules { "\nstrict rules: kept" } else { "\nstrict rules: not kept" })
    for each in @broken { out.add("\nbroken: \"{each.rule}\", missed by {each.miss}") }
    out
  }
}

// Only the named switches matter, so a report is true of any setting that has just its names.
pub proof fn names_decide(
  report: Report,
  problem: Problem,
  a: SpecSet<Switch>,
  b: SpecSet<Switch>,
) {
  require report.is_true_of(problem, a),
    problem.is_named(a, report.on),
    problem.is_named(b, report.on)
  claim report.is_true_of(problem, b)

  judged_alike(problem.rules, problem.names.size, a, b)
  filter_same(problem.rules, rule => rule.demand.miss_at(a) > 0, rule => rule.demand.miss_at(b) > 0)
}
