// The terms that Config's claims are written in. Only claims use these definitions.
part of featureflags

spec fn has_distinct_flags<Value: Owned, Condition: Owned>(
  flags: [Flag<Value, Condition>],
) -> Bool {
  every at, flag in flags {
    every earlier in 0..at { flags[earlier].name != flag.name }
  }
}

spec fn has_distinct_layers(layers: [Layer]) -> Bool {
  every at, layer in layers {
    every earlier in 0..at { layers[earlier].name != layer.name }
  }
}

spec fn has_distinct_rules<Value: Owned, Condition: Owned>(flag: Flag<Value, Condition>) -> Bool {
  every at, rule in flag.rules {
    every earlier in 0..at { flag.rules[earlier].name != rule.name }
  }
}

spec fn has_values_or_splits<Value: Owned, Condition: Owned>(flag: Flag<Value, Condition>) -> Bool {
  every rule in flag.rules { rule.has_value_or_split() }
}

// Each experiment that the flag's rules name is there.
spec fn has_its_experiments<Value: Owned, Condition: Owned>(
  flag: Flag<Value, Condition>,
  layers: Map<Text, Layer>,
) -> Bool {
  every rule in flag.rules {
    if rule.experiment is some(experiment) {
      layers.get(experiment.layer) is some(layer) and layer.experiments.has(experiment.name)
    }
  }
}

// Each flag's conditions are at the position that it has itself.
spec fn are_conditions_of<Value: Owned, Condition: Owned>(
  conditions: Map<Text, SharedConditions<Condition>>,
  flags: Map<Text, Flag<Value, Condition>>,
) -> Bool {
  conditions.size == flags.size
    and every at in 0..flags.size { flags.value_at(at).has_conditions(conditions.value_at(at)) }
}

// What the error says is true of these flags and layers.
spec fn is_fault_in<Value: Owned, Condition: Owned>(
  problem: ConfigError,
  flags: [Flag<Value, Condition>],
  layers: [Layer],
) -> Bool {
  match problem {
    :duplicate_layer(name) => any at, layer in layers {
      layer.name == name and any earlier in 0..at { layers[earlier].name == name }
    }
    :duplicate_flag(name) => any at, flag in flags {
      flag.name == name and any earlier in 0..at { flags[earlier].name == name }
    }
    :duplicate_rule(name, rule) => any flag in flags {
      flag.name == name and repeats_rule(flag, rule)
    }
    :no_value_or_split(name, rule) => any flag in flags {
      flag.name == name and has_rule_with_neither(flag, rule)
    }
    :value_and_split(name, rule) => any flag in flags {
      flag.name == name and has_rule_with_both(flag, rule)
    }
    :missing_experiment(name, layer, experiment) => {
      is_used = any flag in flags {
        flag.name == name and uses_experiment(flag, layer, experiment)
      }

      is_used and not any each in layers { each.name == layer and each.experiments.has(experiment) }
    }
    :missing_prerequisite(name, needed) => {
      is_needed = any flag in flags { flag.name == name and flag.needs(needed) }
      is_needed and not any flag in flags { flag.name == needed }
    }
    :circular_prerequisites(names) => names.size > 0 and every at, name in names {
      any flag in flags {
        flag.name == name and flag.needs(names[next_around(at, names.size)])
      }
    }
  }
}

spec fn repeats_rule<Value: Owned, Condition: Owned>(
  flag: Flag<Value, Condition>,
  name: Str,
) -> Bool {
  any at, rule in flag.rules {
    rule.name == name and any earlier in 0..at { flag.rules[earlier].name == name }
  }
}

// A rule of this name has neither a value nor a split.
spec fn has_rule_with_neither<Value: Owned, Condition: Owned>(
  flag: Flag<Value, Condition>,
  name: Str,
) -> Bool {
  any rule in flag.rules {
    rule.name == name and rule.value is none and rule.split is none
  }
}

// A rule of this name has both a value and a split.
spec fn has_rule_with_both<Value: Owned, Condition: Owned>(
  flag: Flag<Value, Condition>,
  name: Str,
) -> Bool {
  any rule in flag.rules {
    rule.name == name and rule.value is not none and rule.split is not none
  }
}

spec fn uses_experiment<Value: Owned, Condition: Owned>(
  flag: Flag<Value, Condition>,
  layer: Str,
  name: Str,
) -> Bool {
  any rule in flag.rules {
    rule.experiment is some(used) and used.layer == layer and used.name == name
  }
}

// Whether this is the right verdict for the flag of that name, given the verdicts in `upstream`.
internal spec fn Config.calls_for<Value: Owned + Equal, Condition: Owned, Context>(
  self,
  name: Str,
  verdict: Verdict<Value, Condition>,
  upstream: Map<Text, Verdict<Value, Condition>>,
  key: Str?,
  context: Context,
  holds: pure fn(Condition, Context) -> Bool,
  hash: pure fn([u8]) -> u64,
) -> Bool {
  @flags.get(name) is some(flag)
    and flag.calls_for(
      verdict,
      upstream,
      @layers,
      key,
      condition => holds(condition, context),
      hash,
    )
}

spec fn Config.calls_for_each<Value: Owned + Equal, Condition: Owned, Context>(
  self,
  upstream: Map<Text, Verdict<Value, Condition>>,
  key: Str?,
  context: Context,
  holds: pure fn(Condition, Context) -> Bool,
  hash: pure fn([u8]) -> u64,
) -> Bool {
  every name, verdict in upstream {
    @calls_for(name, verdict, upstream, key, context, holds, hash)
  }
}

// The decision has the right verdict for this flag, and for each flag in its `upstream`.
spec fn Config.has_right_verdicts<Value: Owned + Equal, Condition: Owned, Context>(
  self,
  decision: Decision<Value, Condition>,
  flag: Str,
  key: Str?,
  context: Context,
  holds: pure fn(Condition, Context) -> Bool,
  hash: pure fn([u8]) -> u64,
) -> Bool {
  @calls_for(flag, decision.verdict, decision.upstream, key, context, holds, hash)
    and @calls_for_each(decision.upstream, key, context, holds, hash)
}

// Each flag in `upstream` comes before this one, and is needed by it or by another of them.
spec fn Config.lists_only_needs_of(
  self,
  flag: Str,
  upstream: Map<Text, Verdict<Value, Condition>>,
) -> Bool {
  every name, _ in upstream {
    @comes_before(name, flag)
      and (@needs(flag, name) or any other, _ in upstream { @needs(other, name) })
  }
}

spec fn Config.is_in_order(self, upstream: Map<Text, Verdict<Value, Condition>>) -> Bool {
  every at in 0..upstream.size {
    every earlier in 0..at { @comes_before(upstream.key_at(earlier), upstream.key_at(at)) }
  }
}

spec fn Config.has_flags_at(
  self,
  upstream: Map<Text, Verdict<Value, Condition>>,
  positions: [Int],
) -> Bool {
  upstream.size == positions.size
    and every at in 0..upstream.size { @flags.position(upstream.key_at(at)) == positions[at] }
}

internal spec fn Config.comes_before(self, flag: Str, other: Str) -> Bool {
  @flags.position(flag) is some(at) and @flags.position(other) is some(later) and at < later
}

spec fn Config.needs(self, flag: Str, other: Str) -> Bool {
  @flags.get(flag) is some(found) and found.needs(other)
}

// How wide a rule's rollout is, or none if there's no such rollout.
spec fn Config.rollout_percent(self, flag: Str, rule: Str) -> Percent? {
  rules = (try @flags.get(flag)).rules
  rules[try rules.find_where(each => each.name == rule)].rollout?.percent
}

// A rule's split, or none if there's no such split.
internal spec fn Config.split_in(self, flag: Str, rule: Str) -> read Split<Value>? {
  rules = (try @flags.get(flag)).rules
  rules[try rules.find_where(each => each.name == rule)].split
}

// Nothing is different, even in its order, except perhaps that part of this one rule.
spec fn Config.is_same_but_for_rule(
  self,
  before: Config<Value, Condition>,
  flag: Str,
  rule: Str,
  changed: RulePart,
) -> Bool {
  identical(@layers, before.layers)
    and @flags.size == before.flags.size
    and every at in 0..@flags.size {
      spec now = @flags.value_at(at)
      spec was = before.flags.value_at(at)
      @flags.key_at(at) == before.flags.key_at(at)
        and (identical(now, was)
          or (@flags.key_at(at) == flag and now.is_same_but_for_rule(was, rule, changed)))
    }
}

// Nothing is different, even in its order, except perhaps what this one layer holds.
spec fn Config.is_same_but_for_layer(self, before: Config<Value, Condition>, layer: Str) -> Bool {
  identical(@flags, before.flags) and @layers.keys() == before.layers.keys() and every other: Text {
    other == layer or identical(@layers.get(other), before.layers.get(other))
  }
}

// The two have the same layers, and the same flags apart from what values and conditions hold.
spec fn Config.is_saved_as(self, saved: SavedConfig) -> Bool {
  has_its_layers = every layer in saved.layers {
    @layers.get(layer.name) is some(own) and identical(own, layer)
  }

  has_its_flags = every flag in saved.flags {
    @flags.get(flag.name) is some(own) and has_same_targeting(own, flag)
  }

  has_no_other_layer = every name, _ in @layers {
    any layer in saved.layers { layer.name == name }
  }

  has_no_other_flag = every name, _ in @flags {
    any flag in saved.flags { flag.name == name }
  }

  has_its_layers and has_its_flags and has_no_other_layer and has_no_other_flag
}
