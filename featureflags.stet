// Typed feature flags that give the reason for every decision.
//
// Describe your flags as data, check them once with `Config.build`, and then call `Config.decide`
// for each subject. `Value` is the type of a flag's values, and `Condition` is your own type for
// what a rule may ask of a subject.

pub module

part config_spec, proofs/deciding

import json { Json }
import ./buckets
import ./decision
import ./errors
import ./flag as flags { SharedConditions }
import ./layer as layers
import ./split as splits
import ./saved_config { SavedConfig, from_saved, has_same_targeting, to_saved }
import ./prerequisites {
  in_dependency_order, is_in_dependency_order, is_upstream_of, next_around, upstream_of,
}

pub type Total = errors.Total

pub type Flag<Value: Owned, Condition: Owned> = flags.Flag<Value, Condition>
pub type Rule<Value: Owned, Condition: Owned> = flags.Rule<Value, Condition>
pub type Prerequisite<Value: Owned> = flags.Prerequisite<Value>
pub type Rollout = flags.Rollout
pub type Experiment = flags.Experiment
pub type Layer = layers.Layer
pub type Split<Value: Owned> = splits.Split<Value>
pub type Arm<Value: Owned> = splits.Arm<Value>
pub type Percent = buckets.Percent

pub type Decision<Value: Owned, Condition: Owned> = decision.Decision<Value, Condition>
pub type Verdict<Value: Owned, Condition: Owned> = decision.Verdict<Value, Condition>
pub type Exposure = decision.Exposure
pub type Reason = decision.Reason
pub type PrerequisiteCheck<Value: Owned> = decision.PrerequisiteCheck<Value>
pub type Attempt<Condition: Owned> = decision.Attempt<Condition>
pub type Outcome<Condition: Owned> = decision.Outcome<Condition>
pub type LayerBucket = decision.LayerBucket
pub type RolloutBucket = decision.RolloutBucket
pub type SplitBucket = decision.SplitBucket
pub type Bucket = buckets.Bucket
pub trait Printable = decision.Printable

pub type ConfigError = errors.ConfigError
pub type LayerError = errors.LayerError
pub type RolloutError = errors.RolloutError
pub type SplitError = errors.SplitError
pub type UnknownFlag = errors.UnknownFlag

// Flags and layers that have been checked, and are ready to be decided.
pub type Config<Value: Owned, Condition: Owned> {
  pub readonly flags: Map<Text, Flag<Value, Condition>>,
  pub readonly layers: Map<Text, Layer>,
  // Each flag's conditions again, for decisions to share. It's in the order of `flags`, and is a
  // Map so that `==` ignores that order here too.
  conditions: Map<Text, SharedConditions<Condition>>,
}
  claim are_conditions_of(@conditions, @flags)
  claim is_in_dependency_order(@flags)
  claim every name, layer in @layers { layer.name == name }
  claim every name, flag in @flags { flag.name == name }
  claim every _, flag in @flags { has_distinct_rules(flag) }
  claim every _, flag in @flags { has_values_or_splits(flag) }
  claim every _, flag in @flags { has_its_experiments(flag, @layers) }

pub Config is Equal

// Checks flags, which may be in any order, and the layers that their experiments are in.
pub fn Config.build<Value: Owned + Copy, Condition: Owned + Copy>(
  flags: [Flag<Value, Condition>],
  layers: [Layer] = [],
) -> Config<Value, Condition> fails ConfigError {
  claim if succeeds {
    every flag in flags {
      result.flags.get(flag.name) is some(kept) and identical(kept, flag)
    }
  }

  claim if succeeds {
    every layer in layers {
      result.layers.get(layer.name) is some(kept) and identical(kept, layer)
    }
  }

  // It holds nothing else.
  claim if succeeds {
    every name, _ in result.flags {
      any flag in flags { flag.name == name }
    }
  }

  claim if succeeds {
    every name, _ in result.layers {
      any layer in layers { layer.name == name }
    }
  }

  // No name was given twice, even for the very same flag or layer.
  claim if succeeds { has_distinct_flags(flags) and has_distinct_layers(layers) }
  claim if fails problem { is_fault_in(problem, flags, layers) }

  var layers_by_name = Map<Text, Layer>()
  for done, layer in layers {
    invariant every name, _ in layers_by_name {
      any at in 0..done { layers[at].name == name }
    }

    // A name that came up before would be in the map, and so would have been refused.
    invariant has_distinct_layers(layers[..done])

    if layers_by_name.has(layer.name) { fail :duplicate_layer(layer.name) }
    layers_by_name[layer.name] = layer
  }

  var flags_by_name = Map<Text, Flag<Value, Condition>>()
  for done, flag in flags {
    invariant every name, _ in flags_by_name {
      any at in 0..done { flags[at].name == name }
    }

    // A name that came up before would be in the map, and so would have been refused.
    invariant has_distinct_flags(flags[..done])

    if flags_by_name.has(flag.name) { fail :duplicate_flag(flag.name) }
    check_rules(flag, layers_by_name)
    flags_by_name[flag.name] = flag
  }

  ordered = in_dependency_order(flags_by_name)
  conditions = share_conditions(ordered)
  Config { flags: ordered, layers: layers_by_name, conditions }
}

fn share_conditions<Value: Owned, Condition: Owned + Copy>(
  flags: Map<Text, Flag<Value, Condition>>,
) -> Map<Text, SharedConditions<Condition>> {
  claim are_conditions_of(result, flags)

  Map.of(flags.keys(), name => (name, flags[name].share_conditions()))
}

fn check_rules<Value: Owned, Condition: Owned>(
  flag: Flag<Value, Condition>,
  layers: Map<Text, Layer>,
) fails ConfigError {
  claim if succeeds {
    has_distinct_rules(flag) and has_values_or_splits(flag) and has_its_experiments(flag, layers)
  }

  claim if fails problem {
    match problem {
      :duplicate_rule(name, rule) => name == flag.name and repeats_rule(flag, rule)
      :no_value_or_split(name, rule) => name == flag.name and has_rule_giving(flag, rule, 0)
      :value_and_split(name, rule) => name == flag.name and has_rule_giving(flag, rule, 2)
      :missing_experiment(name, layer, experiment) => name == flag.name
        and uses_experiment(flag, layer, experiment)
        and not (layers.get(layer) is some(found) and found.experiments.has(experiment))
      else => false
    }
  }

  var names = Set<Text>()
  for done, rule in flag.rules {
    invariant every name in names {
      any at in 0..done { flag.rules[at].name == name }
    }

    // A decision names its rule, so two rules with one name would make it ambiguous.
    if not names.add(rule.name) { fail :duplicate_rule(flag.name, rule.name) }

    match (rule.value, rule.split) {
      (none, none) => fail :no_value_or_split(flag.name, rule.name)
      (some(_), some(_)) => fail :value_and_split(flag.name, rule.name)
      else => {}
    }

    experiment = rule.experiment else continue
    exists = layers.get(experiment.layer) is some(layer) and layer.experiments.has(experiment.name)
    if not exists {
      fail :missing_experiment(flag.name, experiment.layer, experiment.name)
    }
  }
}

// Decides a flag for the subject that `context` describes.
// - `holds` tests one of your conditions.
// - `key_of` gives the subject's stable key, such as an account's id, or none if it has none.
// - `hash` has to give the same answers on every machine and in every run, as `xxh.xxh64` does.
//
// A condition may be large, so this doesn't ask that Condition is Copy, and can't copy one.
pub fn Config.decide<Value: Owned + Copy + Equal, Condition: Owned, Context>(
  self,
  flag: Str,
  context: Context,
  holds: pure fn(Condition, Context) -> Bool,
  key_of: pure fn(Context) -> Text?,
  hash: pure fn([u8]) -> u64,
) -> Decision<Value, Condition> fails UnknownFlag {
  claim never panics
  claim terminates
  claim fails == not @flags.has(flag)
  claim if succeeds {
    @calls_for(
      flag,
      result.verdict,
      result.upstream,
      key_of(context),
      condition => holds(condition, context),
      hash,
    )
  }

  claim if succeeds {
    every name, verdict in result.upstream {
      @calls_for(
        name,
        verdict,
        result.upstream,
        key_of(context),
        condition => holds(condition, context),
        hash,
      )
    }
  }

  claim if succeeds { @lists_only_needs_of(flag, result.upstream) }
  claim if succeeds { @is_in_order(result.upstream) }

  // Which flags are in `upstream`, and their order, depend on the flags alone.
  claim if succeeds {
    @has_flags_at(result.upstream, upstream_of(@flags[flag], @flags))
  }

  asked = @flags.position(flag) else fail UnknownFlag { flag }
  found = @flags.value_at(asked)
  key = key_of(context)

  var upstream = Map<Text, Verdict<Value, Condition>>()
  positions = upstream_of(found, @flags)
  for done, position in positions {
    invariant upstream.size == done
    invariant every at in 0..done { @flags.position(upstream.key_at(at)) == positions[at] }
    invariant every name, verdict in upstream {
      @calls_for(name, verdict, upstream, key, condition => holds(condition, context), hash)
    }

    next = @flags.value_at(position).decide(
      @conditions.value_at(position),
      upstream,
      @layers,
      key,
      condition => holds(condition, context),
      hash,
    )
    prove not upstream.has(@flags.key_at(position))
    prove @calls_for(
      @flags.key_at(position),
      next,
      upstream,
      key,
      condition => holds(condition, context),
      hash,
    )
    spec before = upstream
    spec added = next
    upstream[@flags.key_at(position)] = next
    proof @upstream_stays_right(
      @flags.key_at(position),
      added,
      before,
      upstream,
      key,
      condition => holds(condition, context),
      hash,
    )
  }

  proof @upstream_is_needed(flag, upstream, positions)

  verdict = found.decide(
    @conditions.value_at(asked),
    upstream,
    @layers,
    key,
    condition => holds(condition, context),
    hash,
  )
  Decision { verdict, upstream }
}

// Widens a rule's rollout to `percent` in all. Everyone who was in it stays in it. It refuses to
// narrow one, so to roll back, build a configuration with the lower percentage.
pub fn Config.widen(edit self, flag: Str, rule: Str, percent: Percent) fails RolloutError {
  claim never panics
  claim succeeds == ((old self).percent_of(flag, rule) is some(current) and current <= percent)
  claim if fails { identical(self, old self) } else { @percent_of(flag, rule) == percent }
  claim @is_same_but_for_percent(old self, flag, rule)

  edit found = @flags.get(flag) else fail :unknown_flag(flag)
  at = found.rules.find_where(each => each.name == rule) else fail :unknown_rule(flag, rule)
  edit rollout = found.rules[at].rollout else fail :no_rollout(flag, rule)
  if percent < rollout.percent { fail :would_narrow(rollout.percent, percent) }
  rollout.percent = percent
}

// Grows an experiment to `percent` of its layer in all, as `Layer.grow` does. Any other copy of the
// layer still takes those buckets to be free, so grow a layer in one configuration only.
pub fn Config.grow(edit self, layer: Str, experiment: Str, percent: Percent) fails LayerError {
  claim never panics
  claim succeeds
    == (old @layers.get(layer) is some(before) and before.can_grow(experiment, percent))
  claim if fails {
    identical(self, old self)
  } else {
    @layers.get(layer)?.share(experiment) == percent
  }

  claim identical(@flags, old @flags)
  claim every other: Text {
    other == layer or identical(@layers.get(other), (old self).layers.get(other))
  }

  claim if (old self).layers.get(layer) is some(before) {
    @layers.get(layer) is some(after)
      and after.took_only_free_buckets(before, experiment)
      and after.took_the_lowest_buckets(before)
      and identical(after.experiments, before.experiments)
      and after.kept_pins(before)
  }

  edit found = @layers.get(layer) else fail :unknown_layer(layer)
  found.grow(experiment, percent)
}

// Rolls an experiment back to `percent` of its layer in all, as `Layer.shrink` does. That only
// takes subjects out of it, but growing it again may take in different ones.
pub fn Config.shrink(edit self, layer: Str, experiment: Str, percent: Percent) fails LayerError {
  claim never panics
  claim succeeds
    == (old @layers.get(layer) is some(before) and before.can_shrink(experiment, percent))
  claim if fails {
    identical(self, old self)
  } else {
    (old self).layers.get(layer) is some(before)
      and @layers.get(layer) is some(after)
      and after.share(experiment) == percent
      and after.is_shrunk_from(before, experiment)
  }

  claim @is_same_but_for_layer(old self, layer)

  edit found = @layers.get(layer) else fail :unknown_layer(layer)
  found.shrink(experiment, percent)
}

// Puts a key in an experiment whatever its bucket, and so out of the layer's other experiments. It
// refuses a key that's pinned to one of those.
pub fn Config.pin(edit self, layer: Str, experiment: Str, key: Str) fails LayerError {
  claim never panics
  claim succeeds == (old @layers.get(layer) is some(before) and before.can_pin(experiment, key))
  claim if fails {
    identical(self, old self)
  } else {
    (old self).layers.get(layer) is some(before)
      and @layers.get(layer) is some(after)
      and after.has_pinned(before, experiment, key)
  }

  claim @is_same_but_for_layer(old self, layer)

  edit found = @layers.get(layer) else fail :unknown_layer(layer)
  found.pin(experiment, key)
}

// Lets a pinned key go by its bucket again.
pub fn Config.unpin(edit self, layer: Str, experiment: Str, key: Str) fails LayerError {
  claim never panics
  claim succeeds == (old @layers.get(layer) is some(before) and before.pinned_to(key) == experiment)
  claim if fails {
    identical(self, old self)
  } else {
    (old self).layers.get(layer) is some(before)
      and @layers.get(layer) is some(after)
      and after.has_unpinned(before, key)
  }

  claim @is_same_but_for_layer(old self, layer)

  edit found = @layers.get(layer) else fail :unknown_layer(layer)
  found.unpin(experiment, key)
}

// The keys that are pinned to an experiment, in the order that they were pinned.
pub fn Config.pinned_keys(self, layer: Str, experiment: Str) -> List<Text> fails LayerError {
  claim never panics
  claim succeeds == (@layers.get(layer) is some(found) and found.experiments.has(experiment))
  claim if succeeds {
    @layers.get(layer) is some(found) and found.lists_pins_of(experiment, result)
  }

  found = @layers.get(layer) else fail :unknown_layer(layer)
  found.pinned_keys(experiment)
}

// Each arm of a rule's split with its share, in the split's order.
pub fn Config.shares(self, flag: Str, rule: Str) -> List<(Text, Percent)> fails SplitError {
  claim never panics
  claim succeeds == (@split_in(flag, rule) is not none)
  claim if succeeds and @split_in(flag, rule) is some(split) {
    result.size == split.arms.size
      and every at, arm in split.arms { result[at].0 == arm.name and result[at].1 == arm.share }
  }

  @split_of(flag, rule).arms.map(arm => (arm.name, arm.share))
}

// Gives every arm of a rule's split its new share, once each and in any order. Each arm that
// shrinks gives up its highest buckets, and those that grow, in the split's order, each take the
// lowest of them. Nobody else changes arm.
pub fn Config.reweigh<Value: Owned + Copy, Condition: Owned>(
  edit self,
  flag: Str,
  rule: Str,
  shares: [(Text, Percent)],
) fails SplitError {
  claim never panics
  claim succeeds == ((old self).split_in(flag, rule) is some(before) and before.can_reweigh(shares))
  claim if fails {
    identical(self, old self)
  } else {
    (old self).split_in(flag, rule) is some(before)
      and @split_in(flag, rule) is some(after)
      and after.is_reweighed_from(before, shares)
  }

  claim @is_same_but_for_split(old self, flag, rule)

  @split_of(flag, rule).reweigh(shares)
}

// Adds an arm to a rule's split, last and at 0%, which moves nobody.
pub fn Config.add_arm(edit self, flag: Str, rule: Str, arm: Str, take value: Value)
    fails SplitError {
  claim never panics
  claim succeeds == ((old self).split_in(flag, rule) is some(before) and before.share(arm) is none)
  claim if fails {
    identical(self, old self)
  } else {
    (old self).split_in(flag, rule) is some(before)
      and @split_in(flag, rule) is some(after)
      and after.moved_nobody(before)
      and after.has_added(before, arm, old value)
  }

  claim @is_same_but_for_split(old self, flag, rule)

  @split_of(flag, rule).add(arm, value)
}

// Removes an arm that's at 0% from a rule's split, which moves nobody.
pub fn Config.remove_arm(edit self, flag: Str, rule: Str, arm: Str) fails SplitError {
  claim never panics
  claim succeeds == ((old self).split_in(flag, rule) is some(before) and before.share(arm) == 0)
  claim if fails {
    identical(self, old self)
  } else {
    (old self).split_in(flag, rule) is some(before)
      and @split_in(flag, rule) is some(after)
      and after.moved_nobody(before)
      and after.has_removed(before, arm)
  }

  claim @is_same_but_for_split(old self, flag, rule)

  @split_of(flag, rule).remove(arm)
}

fn Config.split_of(self, flag: Str, rule: Str) -> edit Split<Value> fails SplitError {
  edit found = @flags.get(flag) else fail :unknown_flag(flag)
  edit named =
    found.rules.first_where(each => each.name == rule) else fail :unknown_rule(flag, rule)
  named.split else fail :no_split(flag, rule)
}

// Writes the flags and layers, with the buckets that each experiment and each arm holds. Save this
// after those change, since making them again from percentages may give out other buckets.
// It refuses a value or a condition that `from_json` couldn't read.
pub fn Config.to_json<Value: Owned + Copy + Json, Condition: Owned + Copy + Json>(self) -> Text
    fails TooDeep | json.Error {
  json.pretty(json.encode(@saved_form()))
}

fn Config.saved_form<Value: Owned + Copy + Json, Condition: Owned + Copy + Json>(
  self,
) -> SavedConfig fails TooDeep | json.Error {
  claim if succeeds { @is_saved_as(result) }

  SavedConfig { flags: @flags.map((_, flag) => to_saved(flag)), layers: @layers.values() }
}

// Reads a configuration, and checks it as `build` does. An unknown field is refused, since a rule
// whose "rollout" was misspelled would otherwise reach everyone.
pub fn Config.from_json<Value: Owned + Copy + Json, Condition: Owned + Copy + Json>(
  text: Str,
) -> Config<Value, Condition> fails ConfigError | json.Error {
  Config<Value, Condition>.from_saved_form(json.decode_strict<SavedConfig>(text))
}

fn Config.from_saved_form<Value: Owned + Copy + Json, Condition: Owned + Copy + Json>(
  saved: SavedConfig,
) -> Config<Value, Condition> fails ConfigError | json.Error {
  claim if succeeds { result.is_saved_as(saved) }

  flags = saved.flags.map(flag => from_saved<Value, Condition>(flag))
  Config<Value, Condition>.build(flags, saved.layers)
}
