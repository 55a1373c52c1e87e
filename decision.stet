// What was decided for a subject, and why.
part wording

import ./buckets { Bucket, Percent, buckets_in }

pub data Decision<Value: Owned, Condition: Owned> {
  // How the flag that was asked for got its value.
  verdict: Verdict<Value, Condition>,
  // The same for each flag that it depends on, directly or not. Each is here once, after its own
  // prerequisites.
  upstream: Map<Text, Verdict<Value, Condition>>,
}

pub fn Decision.value(self) -> read Value {
  claim identical(result, @verdict.value)

  @verdict.value
}

// The value of one flag, and all that led to it.
pub data Verdict<Value: Owned, Condition: Owned> {
  flag: Text,
  value: Value,
  reason: Reason,
  // All of the flag's prerequisites, met or not.
  prerequisites: List<PrerequisiteCheck<Value>>,
  // The rules that were tried, in order. If one matched, it's the last.
  attempts: List<Attempt<Condition>>,
}

// Unless a rule matched, the value is the flag's default. Of several unmet prerequisites, this
// names the first.
pub type Reason = rule(Text) | unmet_prerequisite(Text) | no_rule_matched

pub data PrerequisiteCheck<Value: Owned> { flag: Text, wanted: Value, actual: Value }

pub fn PrerequisiteCheck.is_met<Value: Owned + Equal>(self) -> Bool { @actual == @wanted }

// What happened when one rule was tried.
pub data Attempt<Condition: Owned> {
  rule: Text,
  outcome: Outcome<Condition>,
  // Each of these is none if the rule has no such part, or the subject didn't get as far as it.
  layer: LayerBucket? = none,
  rollout: RolloutBucket? = none,
  split: SplitBucket? = none,
}

// That a rule matched, or else the first thing that kept the subject out of it.
pub type Outcome<Condition: Owned> =
  | matched
  | failed_condition(Condition)
  | no_key
  | outside_experiment(Text)
  | outside_rollout

// The subject's bucket in a layer, and the experiment that held it, if any did.
pub data LayerBucket { layer: Text, bucket: Bucket, owner: Text? }

// The subject's bucket, and how wide the rollout was. One of 25% has buckets 0 to 2499.
pub data RolloutBucket { bucket: Bucket, percent: Percent }

// The subject's bucket in a split, and the arm that held it.
pub data SplitBucket { bucket: Bucket, arm: Text }
