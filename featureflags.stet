// Typed feature flags that give the reason for every decision.
//
// Describe your flags as data, check them once with `Config.build`, and then call `Config.decide`
// for each subject. `Value` is the type of a flag's values, and `Condition` is your own type for
// what a rule may ask of a subject.
//
// This file has the public names. Config's methods are in the parts that it lists.

pub module

part building, deciding, changing_rules, changing_layers, saving, config_spec, proofs/deciding

import json { Json }
import ./buckets
import ./decision
import ./errors
import ./flag as flags { RulePart, SharedConditions }
import ./layer as layers
import ./split as splits
import ./saved_config { SavedConfig, from_saved, has_same_targeting, to_saved }
import ./prerequisites {
  in_dependency_order, is_in_dependency_order, is_upstream_of, next_around, upstream_of,
}

pub type Total = errors.Total

pub type Flag<Value: Owned, Condition: Owned> = flags.Flag<Value, Condition>
pub type Rule<Value: Owned, Condition: Owned> = flags.Rule<Value, Condition>
pub type Prerequisite<Value: Owned> = flags.Prerequisite<Value>
pub type Rollout = flags.Rollout
pub type Experiment = flags.Experiment
pub type Layer = layers.Layer
pub type Split<Value: Owned> = splits.Split<Value>
pub type Arm<Value: Owned> = splits.Arm<Value>
pub type Percent = buckets.Percent

pub type Decision<Value: Owned, Condition: Owned> = decision.Decision<Value, Condition>
pub type Verdict<Value: Owned, Condition: Owned> = decision.Verdict<Value, Condition>
pub type Exposure = decision.Exposure
pub type Reason = decision.Reason
pub type PrerequisiteCheck<Value: Owned> = decision.PrerequisiteCheck<Value>
pub type Attempt<Condition: Owned> = decision.Attempt<Condition>
pub type Outcome<Condition: Owned> = decision.Outcome<Condition>
pub type LayerBucket = decision.LayerBucket
pub type RolloutBucket = decision.RolloutBucket
pub type SplitBucket = decision.SplitBucket
pub type Bucket = buckets.Bucket
pub trait Printable = decision.Printable

pub type ConfigError = errors.ConfigError
pub type LayerError = errors.LayerError
pub type RolloutError = errors.RolloutError
pub type SplitError = errors.SplitError
pub type UnknownFlag = errors.UnknownFlag

// Flags and layers that have been checked, and are ready to be decided.
pub type Config<Value: Owned, Condition: Owned> {
  pub readonly flags: Map<Text, Flag<Value, Condition>>,
  pub readonly layers: Map<Text, Layer>,
  // Each flag's conditions again, for decisions to share. It's in the order of `flags`, and is a
  // Map so that `==` ignores that order here too.
  conditions: Map<Text, SharedConditions<Condition>>,
}
  claim are_conditions_of(@conditions, @flags)
  claim is_in_dependency_order(@flags)
  claim every name, layer in @layers { layer.name == name }
  claim every name, flag in @flags { flag.name == name }
  claim every _, flag in @flags { has_distinct_rules(flag) }
  claim every _, flag in @flags { has_values_or_splits(flag) }
  claim every _, flag in @flags { has_its_experiments(flag, @layers) }

pub Config is Equal
