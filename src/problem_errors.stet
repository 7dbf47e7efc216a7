// The refusals of a named problem, and their words.

part of problems

// Why a call was refused. It then changed nothing.
pub type ProblemError =
  | empty_switch_name
  | empty_rule_name
  | repeated_switch(Text)
  | repeated_rule(Text)
  | price_below_one(Text)
  | unknown_switch_in_objective(Switch)
  | unknown_switch_in_rule(Text, Switch)
  | rule_too_large(Text)
  | too_large
  | not_in_tables(Int)
  | repeated_in_answer(Int)
  | no_such_switch(Text)
  | pinned_the_other_way(Text)

pub ProblemError is Shown {
  fn text(self) -> Text {
    match self {
      :empty_switch_name => "a switch's name is empty"
      :empty_rule_name => "a rule's name is empty"
      :repeated_switch(name) => "there's already a switch named \"{name}\""
      :repeated_rule(name) => "there's already a rule named \"{name}\""
      :price_below_one(name) => "the rule \"{name}\" has a price below 1"
      :unknown_switch_in_objective(switch) => {
        "the objective uses switch {switch}, which hasn't been added"
      }
      :unknown_switch_in_rule(name, switch) => {
        "the rule \"{name}\" uses switch {switch}, which hasn't been added"
      }
      :rule_too_large(name) => "the rule \"{name}\" is too large for 64 bits"
      :too_large => "the problem as a whole is too large for 64 bits"
      :not_in_tables(number) => "the answer has switch {number}, which the tables don't"
      :repeated_in_answer(number) => {
        "the answer repeats {number}, but an answer lists the switches that are on, once each"
      }
      :no_such_switch(name) => "the prepared problem has no switch named \"{name}\""
      :pinned_the_other_way(name) => "the switch \"{name}\" is already pinned the other way"
    }
  }
}
