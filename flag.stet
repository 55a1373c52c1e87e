// A flag as its user writes it, and how one flag is decided.
import ./buckets { Percent, bucket_of, buckets_in }
import ./decision { Attempt, RolloutBucket, Verdict }

pub data Flag<Value: Owned, Condition: Owned> {
  name: Text,
  default: Value,
  // These are tried in order, and the first that matches gives the value.
  rules: List<Rule<Value, Condition>> = [],
}

// A rule matches a subject that meets all of its conditions, and is in its rollout if it has one.
pub data Rule<Value: Owned, Condition: Owned> {
  name: Text,
  value: Value,
  when: List<Condition> = [],
  rollout: Rollout? = none,
}

// A share of all subjects. The salt decides who comes first, so rollouts with the same salt reach
// the same subjects, and those with different salts are independent.
pub data Rollout { percent: Percent, salt: Text }

internal fn Flag.decide<Value: Owned + Copy, Condition: Owned + Copy>(
  self,
  key: Str?,
  holds: pure fn(Condition) -> Bool,
  hash: pure fn([u8]) -> u64,
) -> Verdict<Value, Condition> {
  var attempts = List<Attempt<Condition>>()
  for rule in @rules {
    attempt = rule.attempt(key, holds, hash)
    is_match = attempt.outcome is :matched
    attempts.push(attempt)
    if is_match {
      return Verdict { flag: @name, value: rule.value, reason: :rule(rule.name), attempts }
    }
  }

  Verdict { flag: @name, value: @default, reason: :no_rule_matched, attempts }
}

internal fn Rule.attempt<Value: Owned, Condition: Owned + Copy>(
  self,
  key: Str?,
  holds: pure fn(Condition) -> Bool,
  hash: pure fn([u8]) -> u64,
) -> Attempt<Condition> {
  if @when.first_where(condition => not holds(condition)) is some(condition) {
    return Attempt { rule: @name, outcome: :failed_condition(condition) }
  }

  var attempt = Attempt<Condition> { rule: @name, outcome: :matched }
  if @rollout is some(rollout) {
    known_key = key else return Attempt { rule: @name, outcome: :no_key }
    bucket = bucket_of(rollout.salt, known_key, hash)
    attempt.rollout = RolloutBucket { bucket, percent: rollout.percent }

    // A rollout is always the lowest buckets, so a wider one contains a narrower one.
    if bucket >= buckets_in(rollout.percent) { attempt.outcome = :outside_rollout }
  }

  attempt
}
