// A flag as its user writes it, and how one flag is decided.
part flag_spec

import ./buckets { Bucket, Percent, bucket_of, buckets_in }
import ./decision {
  Attempt, LayerBucket, PrerequisiteCheck, Reason, RolloutBucket, SplitBucket, Verdict,
}
import ./layer { Layer }
import ./split { Split }

pub data Flag<Value: Owned, Condition: Owned> {
  name: Text,
  default: Value,
  // Unless all of these are met, the flag has its default and no rule is tried.
  prerequisites: List<Prerequisite<Value>> = [],
  // These are tried in order, and the first that matches gives the value.
  rules: List<Rule<Value, Condition>> = [],
}

// This is met if the other flag has this value for the same subject, for whatever reason.
pub data Prerequisite<Value: Owned> { flag: Text, value: Value }

// A rule matches a subject that meets all of its conditions, is in its experiment if it has one,
// and is in its rollout if it has one. It has either a value or a split, and a split only takes a
// subject that has a key.
pub data Rule<Value: Owned, Condition: Owned> {
  name: Text,
  value: Value? = none,
  when: List<Condition> = [],
  experiment: Experiment? = none,
  rollout: Rollout? = none,
  split: Split<Value>? = none,
}

// Names an experiment that has been added to a layer. Any number of rules may name the same one.
pub data Experiment { layer: Text, name: Text }

// A share of all subjects. The salt decides who comes first, so rollouts with the same salt reach
// the same subjects, and those with different salts are independent.
pub data Rollout { percent: Percent, salt: Text }

// The conditions of each of a flag's rules, in a form that a decision can hold without a copy.
internal type SharedConditions<Condition: Owned> = List<List<Frozen<Condition>>>

internal fn Flag.share_conditions<Value: Owned, Condition: Owned + Copy>(
  self,
) -> SharedConditions<Condition> {
  claim @has_conditions(result)

  @rules.map(rule => rule.when.map(condition => Frozen.of(condition)))
}

internal fn Flag.decide<Value: Owned + Copy + Equal, Condition: Owned>(
  self,
  conditions: SharedConditions<Condition>,
  upstream: Map<Text, Verdict<Value, Condition>>,
  layers: Map<Text, Layer>,
  key: Str?,
  holds: pure fn(Condition) -> Bool,
  hash: pure fn([u8]) -> u64,
) -> Verdict<Value, Condition> {
  proved require @has_conditions(conditions)
  proved require every each in @prerequisites { upstream.has(each.flag) }
  proved require every rule in @rules { rule.has_its_layer(layers) }
  proved require every rule in @rules { rule.has_value_or_split() }
  claim never panics
  claim @calls_for(result, upstream, layers, key, holds, hash)

  prerequisites = @prerequisites.map(each => {
    PrerequisiteCheck { flag: each.flag, wanted: each.value, actual: upstream[each.flag].value }
  })

  // A value may be large, so none is copied into the verdict until it's known to be the one.
  if prerequisites.find_where(check => not check.is_met()) is some(at) {
    reason = Reason.unmet_prerequisite(@prerequisites[at].flag)
    return Verdict { flag: @name, value: @default, reason, prerequisites, attempts: [] }
  }

  var attempts = List<Attempt<Condition>>()
  for at, rule in @rules {
    attempts.push(rule.attempt(conditions[at], layers, key, holds, hash))
    if attempts[at].outcome is :matched {
      value = rule.value_at(attempts[at].split?.bucket)
      return Verdict { flag: @name, value, reason: :rule(rule.name), prerequisites, attempts }
    }
  }

  Verdict { flag: @name, value: @default, reason: :no_rule_matched, prerequisites, attempts }
}

// What a rule gives a subject that it has taken in, who has this bucket if the rule has a split.
fn Rule.value_at<Value: Owned, Condition: Owned>(self, bucket: Bucket?) -> read Value {
  if @split is some(split) {
    return split.owner(bucket else panic("a match of a split has a bucket")).value
  }

  @value else panic("a configuration's rule has a value or a split")
}

internal fn Rule.attempt<Value: Owned, Condition: Owned>(
  self,
  conditions: [Frozen<Condition>],
  layers: Map<Text, Layer>,
  key: Str?,
  holds: pure fn(Condition) -> Bool,
  hash: pure fn([u8]) -> u64,
) -> Attempt<Condition> {
  proved require @has_conditions(conditions)
  proved require @has_its_layer(layers)
  claim never panics
  claim (result.outcome is :matched) == @takes_in(layers, key, holds, hash)
  claim @is_reported_by(result, layers, key, holds, hash)

  if @when.find_where(condition => not holds(condition)) is some(at) {
    return Attempt { rule: @name, outcome: :failed_condition(conditions[at]) }
  }

  var attempt = Attempt<Condition> { rule: @name, outcome: :matched }
  if @experiment is none and @rollout is none and @split is none { return attempt }
  known_key = key else return Attempt { rule: @name, outcome: :no_key }

  if @experiment is some(experiment) {
    layer = layers[experiment.layer]

    // A pin stands in for the bucket in every experiment of the layer, so the key is in just one.
    is_inside = if layer.pinned_to(known_key) is some(name) {
      attempt.pin = Experiment { layer: layer.name, name }
      name == experiment.name
    } else {
      bucket = bucket_of(:layer, layer.salt, known_key, hash)
      attempt.layer = LayerBucket { layer: layer.name, bucket, owner: layer.owner(bucket) }
      layer.owner(bucket) == experiment.name
    }

    if not is_inside {
      attempt.outcome = :outside_experiment(experiment.name)
      return attempt
    }
  }

  if @rollout is some(rollout) {
    bucket = bucket_of(:rollout, rollout.salt, known_key, hash)
    attempt.rollout = RolloutBucket { bucket, percent: rollout.percent }

    // A rollout is always the lowest buckets, so a wider one contains a narrower one.
    if bucket >= buckets_in(rollout.percent) {
      attempt.outcome = :outside_rollout
      return attempt
    }
  }

  if @split is some(split) {
    bucket = bucket_of(:split, split.salt, known_key, hash)
    attempt.split = SplitBucket { bucket, arm: split.owner(bucket).name }
  }

  attempt
}
