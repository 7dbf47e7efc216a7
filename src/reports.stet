// Judges a setting of a problem's own switches. It works from the rules as they were stated, and
// never from their penalties, so slack and helpers can't mislead it.

import ../problems { Problem, ProblemError }
import ./groups { Switch }

pub data Report {
  // The names of the switches that are on, in the order that they were added.
  on: List<Text>,
  objective: Int,
  // The objective plus the charges, or minus them if the highest is wanted.
  total: Int,
  keeps_strict_rules: Bool,
  // Both strict and priced rules, in the order that they were added.
  broken: List<Broken>,
}

pub data Broken { rule: Text, miss: Int }

pub fn report_on(problem: Problem, on: Set<Switch>) -> Report fails ProblemError {
  var broken = List<Broken>(), keeps_strict_rules = true, charges: i128 = 0
  for rule in problem.rules {
    miss = Int.of(rule.demand.miss(on)) else fail :rule_too_large(rule.name)
    if miss == 0 { continue }
    broken.push(Broken { rule: rule.name, miss })
    if rule.price is some(price) {
      charge = (i128(miss) * miss).checked_mul(price) else fail :rule_too_large(rule.name)
      charges = charges.checked_add(charge) else fail :too_large
    } else {
      keeps_strict_rules = false
    }
  }

  objective = Int(problem.objective.polynomial.value_in(on))
  total = i128(objective).checked_add(if problem.wants_highest { -charges } else { charges })
    else fail :too_large
  Report {
    on: names_of(problem.names, on),
    objective,
    total: Int.of(total) else fail :too_large,
    keeps_strict_rules,
    broken,
  }
}

fn names_of(names: Set<Text>, on: Set<Switch>) -> List<Text> {
  var found = List<Text>()
  for switch in 0..names.size {
    if on.has(switch) { found.push(names.key_at(switch)) }
  }

  found
}

pub Report is Shown {
  fn text(self) -> Text {
    var out = if @on.is_empty() { "nothing is on" } else { "on: {@on.join(", ")}" }
    out.add("\nobjective: {@objective}\ntotal: {@total}")
    out.add(if @keeps_strict_rules { "\nstrict rules: kept" } else { "\nstrict rules: not kept" })
    for each in @broken { out.add("\nbroken: \"{each.rule}\", missed by {each.miss}") }
    out
  }
}
