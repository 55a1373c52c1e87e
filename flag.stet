// A flag as its user writes it, and how one flag is decided.
import ./decision { Attempt, Verdict }

pub data Flag<Value: Owned, Condition: Owned> {
  name: Text,
  default: Value,
  // These are tried in order, and the first that matches gives the value.
  rules: List<Rule<Value, Condition>> = [],
}

// A rule matches a subject that meets all of its conditions.
pub data Rule<Value: Owned, Condition: Owned> {
  name: Text,
  value: Value,
  when: List<Condition> = [],
}

internal fn Flag.decide<Value: Owned + Copy, Condition: Owned + Copy>(
  self,
  holds: pure fn(Condition) -> Bool,
) -> Verdict<Value, Condition> {
  var attempts = List<Attempt<Condition>>()
  for rule in @rules {
    attempt = rule.attempt(holds)
    is_match = attempt.outcome is :matched
    attempts.push(attempt)
    if is_match {
      return Verdict { flag: @name, value: rule.value, reason: :rule(rule.name), attempts }
    }
  }

  Verdict { flag: @name, value: @default, reason: :no_rule_matched, attempts }
}

internal fn Rule.attempt<Value: Owned, Condition: Owned + Copy>(
  self,
  holds: pure fn(Condition) -> Bool,
) -> Attempt<Condition> {
  if @when.first_where(condition => not holds(condition)) is some(condition) {
    return Attempt { rule: @name, outcome: :failed_condition(condition) }
  }

  Attempt { rule: @name, outcome: :matched }
}
