// The terms that proved.stet's promises are written in: first the calls that they make, and then
// the definitions that their claims use.
part of proved

// Stands for any functions that a user could pass.
pub data Hooks { holds: fn(Int, Int) -> Bool, key_of: fn(Int) -> Text?, hash: fn([u8]) -> u64 }

// Every call that changes a configuration.
pub type Change =
  | widen(flag: Text, rule: Text, percent: Percent)
  | grow(layer: Text, experiment: Text, percent: Percent)
  | shrink(layer: Text, experiment: Text, percent: Percent)
  | reweigh(flag: Text, rule: Text, shares: List<(Text, Percent)>)
  | add_arm(flag: Text, rule: Text, arm: Text, value: Int)
  | remove_arm(flag: Text, rule: Text, arm: Text)
  | pin(layer: Text, experiment: Text, key: Text)
  | unpin(layer: Text, experiment: Text, key: Text)

fn apply(edit config: Config<Int, Int>, change: Change) {
  match change {
    :widen(flag, rule, percent) => config.widen(flag, rule, percent)
    :grow(layer, experiment, percent) => config.grow(layer, experiment, percent)
    :shrink(layer, experiment, percent) => config.shrink(layer, experiment, percent)
    :reweigh(flag, rule, shares) => config.reweigh(flag, rule, shares)
    :add_arm(flag, rule, arm, value) => config.add_arm(flag, rule, arm, value)
    :remove_arm(flag, rule, arm) => config.remove_arm(flag, rule, arm)
    :pin(layer, experiment, key) => config.pin(layer, experiment, key)
    :unpin(layer, experiment, key) => config.unpin(layer, experiment, key)
  }
}

// The experiment of the rule that gave a subject a flag's value, if there is one.
fn experiment_entered(
  config: Config<Int, Int>,
  flag: Str,
  context: Int,
  hooks: Hooks,
) -> Experiment? {
  verdict = decide(config, flag, context, hooks).verdict
  if verdict.reason is not :rule(_) { return none }
  config.flags[flag].rules[verdict.attempts.size - 1].experiment
}

// Flags have no circle exactly when they can be ranked with each above its prerequisites.
spec fn is_sound(flags: [Flag<Int, Int>], layers: [Layer], ranks: Map<Text, Int>) -> Bool {
  layers_differ = every at, layer in layers {
    every earlier in 0..at { layers[earlier].name != layer.name }
  }

  flags_differ = every at, flag in flags {
    every earlier in 0..at { flags[earlier].name != flag.name }
  }

  rules_differ = every flag in flags {
    every at, rule in flag.rules {
      every earlier in 0..at { flag.rules[earlier].name != rule.name }
    }
  }

  gives_one_thing = every flag in flags {
    every rule in flag.rules { (rule.value is none) != (rule.split is none) }
  }

  has_experiments = every flag in flags {
    every rule in flag.rules {
      if rule.experiment is some(used) {
        any layer in layers {
          layer.name == used.layer and layer.experiments.has(used.name)
        }
      }
    }
  }

  has_prerequisites = every flag in flags {
    every each in flag.prerequisites {
      rank_of(each.flag, ranks) < rank_of(flag.name, ranks)
        and any other in flags { other.name == each.flag }
    }
  }

  layers_differ
    and flags_differ
    and rules_differ
    and gives_one_thing
    and has_experiments
    and has_prerequisites
}

spec fn rank_of(flag: Str, ranks: Map<Text, Int>) -> Int { ranks.get(flag) else 0 }

// This is the verdict that the flag calls for, given those in the decision's `upstream`.
spec fn is_right(
  verdict: Verdict<Int, Int>,
  decision: Decision<Int, Int>,
  config: Config<Int, Int>,
  flag: Str,
  context: Int,
  hooks: Hooks,
) -> Bool {
  config.calls_for(
    flag,
    verdict,
    decision.upstream,
    hooks.key_of(context),
    context,
    (c, x) => hooks.holds(c, x),
    bytes => hooks.hash(bytes),
  )
}

spec fn has_right_upstream(
  decision: Decision<Int, Int>,
  config: Config<Int, Int>,
  context: Int,
  hooks: Hooks,
) -> Bool {
  every name, verdict in decision.upstream {
    is_right(verdict, decision, config, name, context, hooks)
  }
}

// The verdict has an exposure just if its rule has an experiment or a split, and it names the very
// experiment and arm that the subject is in.
spec fn has_real_exposure(
  verdict: Verdict<Int, Int>,
  config: Config<Int, Int>,
  context: Int,
  hooks: Hooks,
) -> Bool {
  :rule(name) = verdict.reason else return verdict.exposure() is none
  flag = config.flags.get(verdict.flag) else return false
  rule = flag.rules.get(verdict.attempts.size - 1) else return false
  exposure = verdict.exposure()
    else return rule.name == name and rule.experiment is none and rule.split is none
  key = hooks.key_of(context)

  names_its_arm = match rule.split {
    none => exposure.arm is none and rule.experiment is not none
    some(split) => key is some(known)
      and exposure.arm == arm_of(known, split, hooks).name
      and verdict.value == arm_of(known, split, hooks).value
  }

  exposure.flag == flag.name
    and exposure.rule == name
    and rule.name == name
    and exposure.experiment == rule.experiment
    and names_its_arm
    and if rule.experiment is some(experiment) {
      experiment.has(key, config.layers, bytes => hooks.hash(bytes))
    } else {
      true
    }
}

spec fn is_pinned(key: Str, experiment: Experiment, config: Config<Int, Int>) -> Bool {
  config.layers.get(experiment.layer) is some(layer) and layer.pinned_to(key) == experiment.name
}

spec fn arm_of(key: Str, split: Split<Int>, hooks: Hooks) -> Arm<Int> {
  split.owner(bucket_of(:split, split.salt, key, bytes => hooks.hash(bytes)))
}
