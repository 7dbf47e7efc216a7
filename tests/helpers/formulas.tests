// A plain model of conditions: formulas that are judged by their logic alone.

import scores { Switch }
import scores/conditions { Condition, agree, all_of, all_on, any_of, both, constant, differ }
import scores/conditions { either, implies, is_off, is_on, opposite }
import ./model { FewSwitch }

pub type Formula =
  | fixed(Bool)
  | on(FewSwitch)
  | off(FewSwitch)
  | each_on(List<FewSwitch>)
  | negation(Formula)
  | joined(Joint, Formula, Formula)
  | all(List<Formula>)
  | some_of(List<Formula>)

pub type Joint = both | either | differ | agree | implies

pub fn is_true(formula: Formula, on: [Switch]) -> Bool {
  match formula {
    :fixed(holds) => holds
    :on(switch) => on.has(switch)
    :off(switch) => not on.has(switch)
    :each_on(switches) => switches.all(switch => on.has(switch))
    :negation(inner) => not is_true(inner, on)
    :joined(:both, a, b) => is_true(a, on) and is_true(b, on)
    :joined(:either, a, b) => is_true(a, on) or is_true(b, on)
    :joined(:differ, a, b) => is_true(a, on) != is_true(b, on)
    :joined(:agree, a, b) => is_true(a, on) == is_true(b, on)
    :joined(:implies, a, b) => not is_true(a, on) or is_true(b, on)
    :all(parts) => parts.all(part => is_true(part, on))
    :some_of(parts) => parts.any(part => is_true(part, on))
  }
}

pub fn condition_of(formula: Formula) -> Condition {
  match formula {
    :fixed(holds) => constant(holds)
    :on(switch) => is_on(switch)
    :off(switch) => is_off(switch)
    :each_on(switches) => all_on(switches.map(switch => Switch(switch)))
    :negation(inner) => opposite(condition_of(inner))
    :joined(:both, a, b) => both(condition_of(a), condition_of(b))
    :joined(:either, a, b) => either(condition_of(a), condition_of(b))
    :joined(:differ, a, b) => differ(condition_of(a), condition_of(b))
    :joined(:agree, a, b) => agree(condition_of(a), condition_of(b))
    :joined(:implies, a, b) => implies(condition_of(a), condition_of(b))
    :all(parts) => all_of(parts.map(part => condition_of(part)))
    :some_of(parts) => any_of(parts.map(part => condition_of(part)))
  }
}
