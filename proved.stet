// Rules about several calls. This file is only here for its proofs, and users can't import it.
import ./featureflags { Config, Decision, Experiment, Percent }

// Stands for any functions that a user could pass.
pub data Hooks { holds: fn(Int, Int) -> Bool, key_of: fn(Int) -> Text?, hash: fn([u8]) -> u64 }

pub fn decide(
  config: Config<Int, Int>,
  flag: Str,
  context: Int,
  hooks: Hooks,
) -> Decision<Int, Int> {
  config.decide(
    flag,
    context,
    (c, x) => hooks.holds(c, x),
    x => hooks.key_of(x),
    b => hooks.hash(b),
  )
}

// Whoever was in any rollout of any flag is still in it after a widening.
pub fn widening_drops_nobody(
  edit config: Config<Int, Int>,
  flag: Str,
  rule: Str,
  percent: Percent,
  key: Str,
  hooks: Hooks,
) {
  claim every name, before in old config.flags {
    config.flags.get(name) is some(after)
      and after.rules.size == before.rules.size
      and every at in 0..before.rules.size {
        if before.rules[at].rollout is some(narrow)
            and narrow.has(key, bytes => hooks.hash(bytes)) {
          after.rules[at].rollout is some(wide) and wide.has(key, bytes => hooks.hash(bytes))
        }
      }
  }

  config.widen(flag, rule, percent)
}

// A subject that got its value from a rule still does after that rule's rollout widens. This leaves
// out a prerequisite that stops being met. That can't happen without a circle, but is only tested.
pub fn widening_keeps_the_decision(
  edit config: Config<Int, Int>,
  flag: Str,
  rule: Str,
  percent: Percent,
  context: Int,
  hooks: Hooks,
) -> Bool {
  claim if succeeds { result }

  before = decide(config, flag, context, hooks).verdict
  config.widen(flag, rule, percent)
  after = decide(config, flag, context, hooks).verdict
  before.reason != :rule(rule)
    or after.reason == :rule(rule)
    or after.reason is :unmet_prerequisite(_)
}

// Whoever was in any experiment of any layer is still in it after one grows.
pub fn growth_moves_nobody(
  edit config: Config<Int, Int>,
  grown: Experiment,
  percent: Percent,
  watched: Experiment,
  key: Str,
  hooks: Hooks,
) {
  claim if watched.has(key, old config.layers, bytes => hooks.hash(bytes)) {
    watched.has(key, config.layers, bytes => hooks.hash(bytes))
  }

  config.grow(grown.layer, grown.name, percent)
}

// The experiment of the rule that gave a subject a flag's value, if there is one.
fn experiment_entered(
  config: Config<Int, Int>,
  flag: Str,
  context: Int,
  hooks: Hooks,
) -> Experiment? {
  verdict = decide(config, flag, context, hooks).verdict
  if verdict.reason is not :rule(_) { return none }
  config.flags[flag].rules[verdict.attempts.size - 1].experiment
}

// Two contexts with the same key are one subject, however else they differ.
pub fn nobody_is_in_two_experiments(
  config: Config<Int, Int>,
  flags: (Str, Str),
  contexts: (Int, Int),
  hooks: Hooks,
) -> Bool {
  require hooks.key_of(contexts.0) == hooks.key_of(contexts.1)
  claim if succeeds { result }

  first = experiment_entered(config, flags.0, contexts.0, hooks) else return true
  second = experiment_entered(config, flags.1, contexts.1, hooks) else return true
  first.layer != second.layer or first.name == second.name
}
