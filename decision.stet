// What was decided for a subject, and why.
part wording

import json { Json }
import type_parts { Optional }
import ./buckets { Bucket, Percent, buckets_in }
import ./flag { Experiment }

pub data Decision<Value: Owned, Condition: Owned> {
  // How the flag that was asked for got its value.
  verdict: Verdict<Value, Condition>,
  // The same for each flag that it depends on, directly or not. Each is here once, after its own
  // prerequisites.
  upstream: Map<Text, Verdict<Value, Condition>>,
}

pub fn Decision.value(self) -> read Value {
  claim identical(result, @verdict.value)

  @verdict.value
}

// That a subject got a flag's value from a rule with an experiment, a split or both.
pub data Exposure { flag: Text, rule: Text, experiment: Experiment? = none, arm: Text? = none }

pub Exposure is Json

// The exposures of the flags in `upstream`, in its order, and then that of the flag that was asked
// for. A prerequisite's counts even if it wasn't met, since its arm still decided what happened.
pub fn Decision.exposures(self) -> List<Exposure> {
  claim never panics
  claim result == @upstream_exposures(@upstream.size) + @verdict.exposure_list()

  var exposures = List<Exposure>()
  for at in 0..@upstream.size {
    invariant exposures == @upstream_exposures(at)

    if @upstream.value_at(at).exposure() is some(exposure) { exposures.push(exposure) }
  }

  if @verdict.exposure() is some(exposure) { exposures.push(exposure) }
  exposures
}

// The exposures of the first `count` flags in `upstream`.
spec fn Decision.upstream_exposures(self, count: Int) -> [Exposure] {
  if not (0 < count <= @upstream.size) { return [] }
  @upstream_exposures(count - 1) + @upstream.value_at(count - 1).exposure_list()
}

spec fn Verdict.exposure_list(self) -> [Exposure] {
  if @exposure() is some(exposure) { [exposure] } else { [] }
}

// The value of one flag, and all that led to it.
pub data Verdict<Value: Owned, Condition: Owned> {
  flag: Text,
  value: Value,
  reason: Reason,
  // All of the flag's prerequisites, met or not.
  prerequisites: List<PrerequisiteCheck<Value>>,
  // The rules that were tried, in order. If one matched, it's the last.
  attempts: List<Attempt<Condition>>,
}

internal fn Verdict.exposure(self) -> Exposure? {
  :rule(rule) = @reason else return none
  matched = try @attempts.last()
  if matched.layer is none and matched.pin is none and matched.split is none { return none }

  // The rule matched, so the bucket's owner, or else the pin, is the rule's own experiment.
  experiment = if matched.layer is some(place) and place.owner is some(name) {
    Experiment { layer: place.layer, name }
  } else {
    matched.pin
  }

  Exposure { flag: @flag, rule, experiment, arm: matched.split?.arm }
}

// Unless a rule matched, the value is the flag's default. Of several unmet prerequisites, this
// names the first.
pub type Reason = rule(Text) | unmet_prerequisite(Text) | no_rule_matched

pub data PrerequisiteCheck<Value: Owned> { flag: Text, wanted: Value, actual: Value }

pub fn PrerequisiteCheck.is_met<Value: Owned + Equal>(self) -> Bool { @actual == @wanted }

// What happened when one rule was tried.
pub data Attempt<Condition: Owned> {
  rule: Text,
  outcome: Outcome<Condition>,
  // Each of these is none if the rule has no such part, or the subject didn't get as far as it.
  layer: LayerBucket? = none,
  rollout: RolloutBucket? = none,
  split: SplitBucket? = none,
  // The experiment that the subject's key is pinned to in the rule's layer, which needn't be the
  // rule's own. The bucket then plays no part, so `layer` is none.
  pin: Experiment? = none,
}

// That a rule matched, or else the first thing that kept the subject out of it.
pub type Outcome<Condition: Owned> =
  | matched
  // The condition is shared with the configuration, since it may be too large to copy.
  | failed_condition(Frozen<Condition>)
  | no_key
  | outside_experiment(Text)
  | outside_rollout

// The subject's bucket in a layer, and the experiment that held it, if any did.
pub data LayerBucket { layer: Text, bucket: Bucket, owner: Text? }

// The subject's bucket, and how wide the rollout was. One of 25% has buckets 0 to 2499.
pub data RolloutBucket { bucket: Bucket, percent: Percent }

// The subject's bucket in a split, and the arm that held it.
pub data SplitBucket { bucket: Bucket, arm: Text }
