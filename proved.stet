// Rules about several calls. This file is only here for its proofs, and users can't import it.
import ./featureflags { Config, Decision, Experiment, Flag, Layer, Percent }
import ./prerequisites { next_around }

// Stands for any functions that a user could pass.
pub data Hooks { holds: fn(Int, Int) -> Bool, key_of: fn(Int) -> Text?, hash: fn([u8]) -> u64 }

pub fn decide(
  config: Config<Int, Int>,
  flag: Str,
  context: Int,
  hooks: Hooks,
) -> Decision<Int, Int> {
  config.decide(
    flag,
    context,
    (c, x) => hooks.holds(c, x),
    x => hooks.key_of(x),
    b => hooks.hash(b),
  )
}

// Flags and layers that have no fault are never refused.
pub fn sound_configuration_is_built(
  flags: [Flag<Int, Int>],
  layers: [Layer],
  ranks: Map<Text, Int>,
) -> Config<Int, Int> {
  claim if is_sound(flags, layers, ranks) { succeeds }

  Config<Int, Int>.build(flags, layers) catch problem {
    proof if problem is :circular_prerequisites(circle) { rank_cannot_always_fall(circle, ranks) }
    fail problem
  }
}

// Flags have no circle exactly when they can be ranked with each above its prerequisites.
spec fn is_sound(flags: [Flag<Int, Int>], layers: [Layer], ranks: Map<Text, Int>) -> Bool {
  layers_differ = every at, layer in layers {
    every earlier in 0..at { layers[earlier].name != layer.name }
  }

  flags_differ = every at, flag in flags {
    every earlier in 0..at { flags[earlier].name != flag.name }
  }

  rules_differ = every flag in flags {
    every at, rule in flag.rules {
      every earlier in 0..at { flag.rules[earlier].name != rule.name }
    }
  }

  has_experiments = every flag in flags {
    every rule in flag.rules {
      if rule.experiment is some(used) {
        any layer in layers {
          layer.name == used.layer and layer.experiments.has(used.name)
        }
      }
    }
  }

  has_prerequisites = every flag in flags {
    every each in flag.prerequisites {
      rank_of(each.flag, ranks) < rank_of(flag.name, ranks)
        and any other in flags { other.name == each.flag }
    }
  }

  layers_differ and flags_differ and rules_differ and has_experiments and has_prerequisites
}

spec fn rank_of(flag: Str, ranks: Map<Text, Int>) -> Int { ranks.get(flag) else 0 }

proof fn rank_cannot_always_fall(circle: [Text], ranks: Map<Text, Int>) {
  require circle.size > 0
  claim any at, name in circle {
    rank_of(name, ranks) <= rank_of(circle[next_around(at, circle.size)], ranks)
  }

  if circle.find_min_by(name => rank_of(name, ranks)) is some(lowest) {
    prove rank_of(circle[lowest], ranks) <= rank_of(circle[next_around(lowest, circle.size)], ranks)
  }
}

// Whoever was in any rollout of any flag is still in it after a widening.
pub fn widening_drops_nobody(
  edit config: Config<Int, Int>,
  flag: Str,
  rule: Str,
  percent: Percent,
  key: Str,
  hooks: Hooks,
) {
  claim every name, before in old config.flags {
    config.flags.get(name) is some(after)
      and after.rules.size == before.rules.size
      and every at in 0..before.rules.size {
        if before.rules[at].rollout is some(narrow)
            and narrow.has(key, bytes => hooks.hash(bytes)) {
          after.rules[at].rollout is some(wide) and wide.has(key, bytes => hooks.hash(bytes))
        }
      }
  }

  config.widen(flag, rule, percent)
}

// A subject that got its value from a rule still does after that rule's rollout widens. This leaves
// out a prerequisite that stops being met. That can't happen without a circle, but is only tested.
pub fn widening_keeps_the_decision(
  edit config: Config<Int, Int>,
  flag: Str,
  rule: Str,
  percent: Percent,
  context: Int,
  hooks: Hooks,
) -> Bool {
  claim if succeeds { result }

  before = decide(config, flag, context, hooks).verdict
  config.widen(flag, rule, percent)
  after = decide(config, flag, context, hooks).verdict
  before.reason != :rule(rule)
    or after.reason == :rule(rule)
    or after.reason is :unmet_prerequisite(_)
}

// Whoever was in any experiment of any layer is still in it after one grows.
pub fn growth_moves_nobody(
  edit config: Config<Int, Int>,
  grown: Experiment,
  percent: Percent,
  watched: Experiment,
  key: Str,
  hooks: Hooks,
) {
  claim if watched.has(key, old config.layers, bytes => hooks.hash(bytes)) {
    watched.has(key, config.layers, bytes => hooks.hash(bytes))
  }

  config.grow(grown.layer, grown.name, percent)
}

// The experiment of the rule that gave a subject a flag's value, if there is one.
fn experiment_entered(
  config: Config<Int, Int>,
  flag: Str,
  context: Int,
  hooks: Hooks,
) -> Experiment? {
  verdict = decide(config, flag, context, hooks).verdict
  if verdict.reason is not :rule(_) { return none }
  config.flags[flag].rules[verdict.attempts.size - 1].experiment
}

// Two contexts with the same key are one subject, however else they differ.
pub fn nobody_is_in_two_experiments(
  config: Config<Int, Int>,
  flags: (Str, Str),
  contexts: (Int, Int),
  hooks: Hooks,
) -> Bool {
  require hooks.key_of(contexts.0) == hooks.key_of(contexts.1)
  claim if succeeds { result }

  first = experiment_entered(config, flags.0, contexts.0, hooks) else return true
  second = experiment_entered(config, flags.1, contexts.1, hooks) else return true
  first.layer != second.layer or first.name == second.name
}
