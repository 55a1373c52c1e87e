// Checks flags and layers, and makes a configuration of them.
part of featureflags

// Checks flags, which may be in any order, and the layers that their experiments are in.
pub fn Config.build<Value: Owned + Copy, Condition: Owned + Copy>(
  flags: [Flag<Value, Condition>],
  layers: [Layer] = [],
) -> Config<Value, Condition> fails ConfigError {
  claim if succeeds {
    every flag in flags {
      result.flags.get(flag.name) is some(kept) and identical(kept, flag)
    }
  }

  claim if succeeds {
    every layer in layers {
      result.layers.get(layer.name) is some(kept) and identical(kept, layer)
    }
  }

  // It holds nothing else.
  claim if succeeds {
    every name, _ in result.flags {
      any flag in flags { flag.name == name }
    }
  }

  claim if succeeds {
    every name, _ in result.layers {
      any layer in layers { layer.name == name }
    }
  }

  // No name was given twice, even for the very same flag or layer.
  claim if succeeds { has_distinct_flags(flags) and has_distinct_layers(layers) }
  claim if fails problem { is_fault_in(problem, flags, layers) }

  var layers_by_name = Map<Text, Layer>()
  for done, layer in layers {
    invariant every name, _ in layers_by_name {
      any at in 0..done { layers[at].name == name }
    }

    // A name that came up before would be in the map, and so would have been refused.
    invariant has_distinct_layers(layers[..done])

    if layers_by_name.has(layer.name) { fail :duplicate_layer(layer.name) }
    layers_by_name[layer.name] = layer
  }

  var flags_by_name = Map<Text, Flag<Value, Condition>>()
  for done, flag in flags {
    invariant every name, _ in flags_by_name {
      any at in 0..done { flags[at].name == name }
    }

    // A name that came up before would be in the map, and so would have been refused.
    invariant has_distinct_flags(flags[..done])

    if flags_by_name.has(flag.name) { fail :duplicate_flag(flag.name) }
    check_rules(flag, layers_by_name)
    flags_by_name[flag.name] = flag
  }

  ordered = in_dependency_order(flags_by_name)
  conditions = share_conditions(ordered)
  Config { flags: ordered, layers: layers_by_name, conditions }
}

fn share_conditions<Value: Owned, Condition: Owned + Copy>(
  flags: Map<Text, Flag<Value, Condition>>,
) -> Map<Text, SharedConditions<Condition>> {
  claim are_conditions_of(result, flags)

  Map.of(flags.keys(), name => (name, flags[name].share_conditions()))
}

fn check_rules<Value: Owned, Condition: Owned>(
  flag: Flag<Value, Condition>,
  layers: Map<Text, Layer>,
) fails ConfigError {
  claim if succeeds {
    has_distinct_rules(flag) and has_values_or_splits(flag) and has_its_experiments(flag, layers)
  }

  claim if fails problem {
    match problem {
      :duplicate_rule(name, rule) => name == flag.name and repeats_rule(flag, rule)
      :no_value_or_split(name, rule) => name == flag.name and has_rule_with_neither(flag, rule)
      :value_and_split(name, rule) => name == flag.name and has_rule_with_both(flag, rule)
      :missing_experiment(name, layer, experiment) => name == flag.name
        and uses_experiment(flag, layer, experiment)
        and not (layers.get(layer) is some(found) and found.experiments.has(experiment))
      else => false
    }
  }

  var names = Set<Text>()
  for done, rule in flag.rules {
    invariant every name in names {
      any at in 0..done { flag.rules[at].name == name }
    }

    // A decision names its rule, so two rules with one name would make it ambiguous.
    if not names.add(rule.name) { fail :duplicate_rule(flag.name, rule.name) }

    match (rule.value, rule.split) {
      (none, none) => fail :no_value_or_split(flag.name, rule.name)
      (some(_), some(_)) => fail :value_and_split(flag.name, rule.name)
      else => {}
    }

    experiment = rule.experiment else continue
    exists = layers.get(experiment.layer) is some(layer) and layer.experiments.has(experiment.name)
    if not exists {
      fail :missing_experiment(flag.name, experiment.layer, experiment.name)
    }
  }
}
