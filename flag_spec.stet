// The terms that claims about a flag are written in: first what it means to decide one rightly,
// then what a change leaves alone, and last what a flag and its rules have. Only claims use these
// definitions.
part of flag

// The verdict has the value and the reason that the flag calls for, and it explains them truly.
internal spec fn Flag.calls_for<Value: Owned + Equal, Condition: Owned>(
  self,
  verdict: Verdict<Value, Condition>,
  upstream: Map<Text, Verdict<Value, Condition>>,
  layers: Map<Text, Layer>,
  key: Str?,
  holds: pure fn(Condition) -> Bool,
  hash: pure fn([u8]) -> u64,
) -> Bool {
  verdict.flag == @name
    and @is_checked_by(verdict.prerequisites, upstream)
    and @follows_rules(verdict, layers, key, holds, hash)
}

// There's a check for each prerequisite, with the value that the other flag was given.
spec fn Flag.is_checked_by<Value: Owned + Equal, Condition: Owned>(
  self,
  checks: [PrerequisiteCheck<Value>],
  upstream: Map<Text, Verdict<Value, Condition>>,
) -> Bool {
  checks.size == @prerequisites.size and every at, check in checks {
    check.flag == @prerequisites[at].flag
      and identical(check.wanted, @prerequisites[at].value)
      and upstream.get(check.flag) is some(other)
      and identical(check.actual, other.value)
  }
}

spec fn Flag.follows_rules<Value: Owned + Equal, Condition: Owned>(
  self,
  verdict: Verdict<Value, Condition>,
  layers: Map<Text, Layer>,
  key: Str?,
  holds: pure fn(Condition) -> Bool,
  hash: pure fn([u8]) -> u64,
) -> Bool {
  tried = verdict.attempts.size
  are_all_met = every check in verdict.prerequisites { check.actual == check.wanted }
  if tried > @rules.size { return false }

  are_attempts_true = every at, attempt in verdict.attempts {
    @rules[at].is_reported_by(attempt, layers, key, holds, hash)
  }

  are_attempts_true and match verdict.reason {
    :unmet_prerequisite(flag) => tried == 0
      and identical(verdict.value, @default)
      and verdict.prerequisites.find_where(check => check.actual != check.wanted) is some(first)
      and verdict.prerequisites[first].flag == flag
    :no_rule_matched => are_all_met
      and tried == @rules.size
      and identical(verdict.value, @default)
      and every at in 0..tried { not @rules[at].takes_in(layers, key, holds, hash) }
    :rule(name) => are_all_met
      and tried > 0
      and name == @rules[tried - 1].name
      and @rules[tried - 1].gives(verdict.value, key, hash)
      and @rules[tried - 1].takes_in(layers, key, holds, hash)
      and every at in 0..tried - 1 { not @rules[at].takes_in(layers, key, holds, hash) }
  }
}

// This is the rule's one value, or else that of the arm which holds the subject's split bucket.
spec fn Rule.gives<Value: Owned, Condition: Owned>(
  self,
  value: Value,
  key: Str?,
  hash: pure fn([u8]) -> u64,
) -> Bool {
  match @split {
    none => @value is some(only) and identical(value, only)
    some(split) => key is some(known)
      and identical(value, split.owner(bucket_of(:split, split.salt, known, hash)).value)
  }
}

// Whether a subject meets every condition of a rule, is in its experiment and its rollout, and has
// a key for its split.
internal spec fn Rule.takes_in<Value: Owned, Condition: Owned>(
  self,
  layers: Map<Text, Layer>,
  key: Str?,
  holds: pure fn(Condition) -> Bool,
  hash: pure fn([u8]) -> u64,
) -> Bool {
  if @experiment is some(experiment) and not experiment.has(key, layers, hash) { return false }
  if @rollout is some(rollout) and not rollout.has(key, hash) { return false }
  if @split is not none and key is none { return false }
  every condition in @when { holds(condition) }
}

internal spec fn Experiment.has(
  self,
  key: Str?,
  layers: Map<Text, Layer>,
  hash: pure fn([u8]) -> u64,
) -> Bool {
  key is some(known) and layers.get(@layer) is some(layer) and match layer.pinned_to(known) {
    some(name) => name == @name
    none => layer.owner(bucket_of(:layer, layer.salt, known, hash)) == @name
  }
}

internal spec fn Rollout.has(self, key: Str?, hash: pure fn([u8]) -> u64) -> Bool {
  key is some(known) and bucket_of(:rollout, @salt, known, hash) < @percent.units
}

// The attempt's outcome is the first thing that kept the subject out, if anything did. It names
// each bucket or pin that led to that, and no other.
spec fn Rule.is_reported_by<Value: Owned, Condition: Owned>(
  self,
  attempt: Attempt<Condition>,
  layers: Map<Text, Layer>,
  key: Str?,
  holds: pure fn(Condition) -> Bool,
  hash: pure fn([u8]) -> u64,
) -> Bool {
  names_place_in_layer = match @experiment {
    none => attempt.layer is none and attempt.pin is none
    some(experiment) => key is some(known)
      and layers.get(experiment.layer) is some(layer)
      and match layer.pinned_to(known) {
        some(name) => attempt.layer is none
          and attempt.pin is some(pin)
          and pin.layer == layer.name
          and pin.name == name
        none => attempt.pin is none
          and attempt.layer is some(place)
          and place.layer == layer.name
          and place.bucket == bucket_of(:layer, layer.salt, known, hash)
          and place.owner == layer.owner(place.bucket)
      }
  }

  names_rollout_bucket = match @rollout {
    none => attempt.rollout is none
    some(rollout) => key is some(known)
      and attempt.rollout is some(place)
      and place.bucket == bucket_of(:rollout, rollout.salt, known, hash)
      and place.percent == rollout.percent
  }

  names_split_bucket = match @split {
    some(split) if attempt.outcome is :matched => key is some(known)
      and attempt.split is some(place)
      and place.bucket == bucket_of(:split, split.salt, known, hash)
      and place.arm == split.owner(place.bucket).name
    else => attempt.split is none
  }

  names_no_bucket = attempt.layer is none and attempt.pin is none and attempt.rollout is none
  meets_conditions = every condition in @when { holds(condition) }

  attempt.rule == @name and names_split_bucket and match attempt.outcome {
    :matched =>
      @takes_in(layers, key, holds, hash) and names_place_in_layer and names_rollout_bucket
    :failed_condition(failed) => names_no_bucket
      and @when.find_where(condition => not holds(condition)) is some(first)
      and identical(@when[first], failed.value)
    :no_key => meets_conditions
      and names_no_bucket
      and key is none
      and (@experiment is not none or @rollout is not none or @split is not none)
    :outside_experiment(name) => meets_conditions
      and names_place_in_layer
      and attempt.rollout is none
      and @experiment is some(experiment)
      and experiment.name == name
      and not experiment.has(key, layers, hash)
    :outside_rollout => meets_conditions
      and names_place_in_layer
      and names_rollout_bucket
      and not (@experiment is some(experiment) and not experiment.has(key, layers, hash))
      and @rollout is some(rollout)
      and not rollout.has(key, hash)
  }
}

// What a change to a configuration may alter in a rule: its rollout's percentage, or its split.
internal spec type RulePart = percent | split

// Nothing is different, except perhaps that part of this one rule.
internal spec fn Flag.is_same_but_for_rule<Value: Owned, Condition: Owned>(
  self,
  before: Flag<Value, Condition>,
  rule: Str,
  changed: RulePart,
) -> Bool {
  identical(self, Flag { ..before, rules: @rules })
    and @rules.size == before.rules.size
    and every at, was in before.rules {
      identical(@rules[at], was) or (was.name == rule and @rules[at].is_same_but_for(was, changed))
    }
}

spec fn Rule.is_same_but_for<Value: Owned, Condition: Owned>(
  self,
  before: Rule<Value, Condition>,
  changed: RulePart,
) -> Bool {
  match changed {
    :percent => before.rollout is some(was)
      and @rollout is some(now)
      and identical(self, Rule { ..before, rollout: Rollout { ..was, percent: now.percent } })
    :split => identical(self, Rule { ..before, split: @split })
  }
}

internal spec fn Flag.needs<Value: Owned, Condition: Owned>(self, other: Str) -> Bool {
  any each in @prerequisites { each.flag == other }
}

// These are the very conditions that the flag's rules have, rule for rule and in order.
internal spec fn Flag.has_conditions<Value: Owned, Condition: Owned>(
  self,
  conditions: [List<Frozen<Condition>>],
) -> Bool {
  conditions.size == @rules.size
    and every at, rule in @rules { rule.has_conditions(conditions[at]) }
}

spec fn Rule.has_conditions<Value: Owned, Condition: Owned>(
  self,
  conditions: [Frozen<Condition>],
) -> Bool {
  conditions.size == @when.size and every at, own in @when { identical(own, conditions[at].value) }
}

spec fn Rule.has_its_layer<Value: Owned, Condition: Owned>(self, layers: Map<Text, Layer>) -> Bool {
  if @experiment is some(experiment) { layers.has(experiment.layer) } else { true }
}

// It has one of the two, and not both.
internal spec fn Rule.has_value_or_split<Value: Owned, Condition: Owned>(self) -> Bool {
  (@value is none) != (@split is none)
}
