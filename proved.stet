// Rules about several calls. This file is only here for its proofs, and users can't import it.
part proofs/agreeing

import ./buckets { bucket_count, bucket_of }
import ./featureflags { Arm, Config, Decision, Experiment, Flag, Layer, Percent, Split, Verdict }
import ./prerequisites { next_around }

// Stands for any functions that a user could pass.
pub data Hooks { holds: fn(Int, Int) -> Bool, key_of: fn(Int) -> Text?, hash: fn([u8]) -> u64 }

pub fn decide(
  config: Config<Int, Int>,
  flag: Str,
  context: Int,
  hooks: Hooks,
) -> Decision<Int, Int> {
  claim if succeeds {
    is_right(result.verdict, result, config, flag, context, hooks)
  }

  claim if succeeds { has_right_upstream(result, config, context, hooks) }

  config.decide(
    flag,
    context,
    (c, x) => hooks.holds(c, x),
    x => hooks.key_of(x),
    b => hooks.hash(b),
  )
}

// Flags and layers that have no fault are never refused.
pub fn sound_configuration_is_built(
  flags: [Flag<Int, Int>],
  layers: [Layer],
  ranks: Map<Text, Int>,
) -> Config<Int, Int> {
  claim if is_sound(flags, layers, ranks) { succeeds }

  Config<Int, Int>.build(flags, layers) catch problem {
    proof if problem is :circular_prerequisites(circle) { rank_cannot_always_fall(circle, ranks) }
    fail problem
  }
}

// Flags have no circle exactly when they can be ranked with each above its prerequisites.
spec fn is_sound(flags: [Flag<Int, Int>], layers: [Layer], ranks: Map<Text, Int>) -> Bool {
  layers_differ = every at, layer in layers {
    every earlier in 0..at { layers[earlier].name != layer.name }
  }

  flags_differ = every at, flag in flags {
    every earlier in 0..at { flags[earlier].name != flag.name }
  }

  rules_differ = every flag in flags {
    every at, rule in flag.rules {
      every earlier in 0..at { flag.rules[earlier].name != rule.name }
    }
  }

  gives_one_thing = every flag in flags {
    every rule in flag.rules { (rule.value is none) != (rule.split is none) }
  }

  has_experiments = every flag in flags {
    every rule in flag.rules {
      if rule.experiment is some(used) {
        any layer in layers {
          layer.name == used.layer and layer.experiments.has(used.name)
        }
      }
    }
  }

  has_prerequisites = every flag in flags {
    every each in flag.prerequisites {
      rank_of(each.flag, ranks) < rank_of(flag.name, ranks)
        and any other in flags { other.name == each.flag }
    }
  }

  layers_differ
    and flags_differ
    and rules_differ
    and gives_one_thing
    and has_experiments
    and has_prerequisites
}

spec fn rank_of(flag: Str, ranks: Map<Text, Int>) -> Int { ranks.get(flag) else 0 }

proof fn rank_cannot_always_fall(circle: [Text], ranks: Map<Text, Int>) {
  require circle.size > 0
  claim any at, name in circle {
    rank_of(name, ranks) <= rank_of(circle[next_around(at, circle.size)], ranks)
  }

  if circle.find_min_by(name => rank_of(name, ranks)) is some(lowest) {
    prove rank_of(circle[lowest], ranks) <= rank_of(circle[next_around(lowest, circle.size)], ranks)
  }
}

// Whoever was in any rollout of any flag is still in it after a widening.
pub fn widening_drops_nobody(
  edit config: Config<Int, Int>,
  flag: Str,
  rule: Str,
  percent: Percent,
  key: Str,
  hooks: Hooks,
) {
  claim every name, before in old config.flags {
    config.flags.get(name) is some(after)
      and after.rules.size == before.rules.size
      and every at in 0..before.rules.size {
        if before.rules[at].rollout is some(narrow)
            and narrow.has(key, bytes => hooks.hash(bytes)) {
          after.rules[at].rollout is some(wide) and wide.has(key, bytes => hooks.hash(bytes))
        }
      }
  }

  config.widen(flag, rule, percent)
}

// After a widening, a subject gets the flag's value from the widened rule, or else just as it did.
// So whoever got it from that rule still does.
pub fn widening_keeps_the_decision(
  edit config: Config<Int, Int>,
  flag: Str,
  rule: Str,
  percent: Percent,
  context: Int,
  hooks: Hooks,
) -> Bool {
  claim if succeeds { result }

  spec narrow = config
  before = decide(config, flag, context, hooks)
  config.widen(flag, rule, percent)
  after = decide(config, flag, context, hooks)

  prove has_right_upstream(before, narrow, context, hooks)
  prove has_right_upstream(after, config, context, hooks)

  // The flag's prerequisites come before it, so the widening can't reach them.
  prove not before.upstream.has(flag)
  prove every name, _ in before.upstream {
    identical(narrow.flags.get(name), config.flags.get(name))
  }

  prove every name, was in before.upstream {
    if after.upstream.get(name) is some(now) { now.value == was.value }
  } by {
    same_flags_give_same_value(narrow, before, config, after, name, context, hooks)
  }

  prove identical(narrow.flags[flag].prerequisites, config.flags[flag].prerequisites)
  prove after.verdict.prerequisites == before.verdict.prerequisites
  prove config.flags[flag].is_same_but_for_rule(narrow.flags[flag], rule, :percent)

  if after.verdict.reason == before.verdict.reason {
    after.value() == before.value()
  } else {
    after.verdict.reason == :rule(rule)
  }
}

// Two decisions agree on a flag that both depend on, if their configurations agree on all that the
// first depends on.
proof fn same_flags_give_same_value(
  config: Config<Int, Int>,
  decision: Decision<Int, Int>,
  other_config: Config<Int, Int>,
  other: Decision<Int, Int>,
  flag: Str,
  context: Int,
  hooks: Hooks,
) {
  require has_right_upstream(decision, config, context, hooks)
  require has_right_upstream(other, other_config, context, hooks)
  require identical(config.layers, other_config.layers)
  require every name, _ in decision.upstream {
    identical(config.flags.get(name), other_config.flags.get(name))
  }

  require decision.upstream.has(flag) and other.upstream.has(flag)
  decreases config.flags.position(flag) else 0
  claim decision.upstream[flag].value == other.upstream[flag].value

  prove every each in config.flags[flag].prerequisites {
    decision.upstream.get(each.flag)?.value == other.upstream.get(each.flag)?.value
  } by {
    same_flags_give_same_value(config, decision, other_config, other, each.flag, context, hooks)
  }
}

spec fn is_right(
  verdict: Verdict<Int, Int>,
  decision: Decision<Int, Int>,
  config: Config<Int, Int>,
  flag: Str,
  context: Int,
  hooks: Hooks,
) -> Bool {
  config.calls_for(
    flag,
    verdict,
    decision.upstream,
    hooks.key_of(context),
    condition => hooks.holds(condition, context),
    bytes => hooks.hash(bytes),
  )
}

spec fn has_right_upstream(
  decision: Decision<Int, Int>,
  config: Config<Int, Int>,
  context: Int,
  hooks: Hooks,
) -> Bool {
  every name, verdict in decision.upstream {
    is_right(verdict, decision, config, name, context, hooks)
  }
}

// Whoever was in any experiment of any layer is still in it after one grows, and nobody has
// entered any but that one.
pub fn growth_moves_nobody(
  edit config: Config<Int, Int>,
  grown: Experiment,
  percent: Percent,
  watched: Experiment,
  key: Str,
  hooks: Hooks,
) {
  claim if watched.has(key, old config.layers, bytes => hooks.hash(bytes)) {
    watched.has(key, config.layers, bytes => hooks.hash(bytes))
  }

  claim if watched != grown and watched.has(key, config.layers, bytes => hooks.hash(bytes)) {
    watched.has(key, old config.layers, bytes => hooks.hash(bytes))
  }

  config.grow(grown.layer, grown.name, percent)
}

// Rolling an experiment back brings nobody into any experiment of any layer, and takes nobody out
// of any but that one.
pub fn rollback_only_takes_out(
  edit config: Config<Int, Int>,
  rolled_back: Experiment,
  percent: Percent,
  watched: Experiment,
  key: Str,
  hooks: Hooks,
) {
  claim if watched.has(key, config.layers, bytes => hooks.hash(bytes)) {
    watched.has(key, old config.layers, bytes => hooks.hash(bytes))
  }

  claim if watched != rolled_back
      and watched.has(key, old config.layers, bytes => hooks.hash(bytes)) {
    watched.has(key, config.layers, bytes => hooks.hash(bytes))
  }

  config.shrink(rolled_back.layer, rolled_back.name, percent)
}

// The experiment of the rule that gave a subject a flag's value, if there is one.
fn experiment_entered(
  config: Config<Int, Int>,
  flag: Str,
  context: Int,
  hooks: Hooks,
) -> Experiment? {
  verdict = decide(config, flag, context, hooks).verdict
  if verdict.reason is not :rule(_) { return none }
  config.flags[flag].rules[verdict.attempts.size - 1].experiment
}

// Two contexts with the same key are one subject, however else they differ.
pub fn nobody_is_in_two_experiments(
  config: Config<Int, Int>,
  flags: (Str, Str),
  contexts: (Int, Int),
  hooks: Hooks,
) -> Bool {
  require hooks.key_of(contexts.0) == hooks.key_of(contexts.1)
  claim if succeeds { result }

  first = experiment_entered(config, flags.0, contexts.0, hooks) else return true
  second = experiment_entered(config, flags.1, contexts.1, hooks) else return true
  first.layer != second.layer or first.name == second.name
}

// A layer's saved form is always accepted, and gives back the same layer, with every bucket and
// pin. Both calls end without a panic, unless memory runs out.
pub proof fn saved_layer_comes_back(layer: Layer) {
  claim Layer.from_stand_in(layer.stand_in()) is some(loaded)
    and loaded.name == layer.name
    and loaded.salt == layer.salt
    and loaded.experiments.keys() == layer.experiments.keys()
    and loaded.kept_pins(layer)
    and every bucket in 0..bucket_count { loaded.owner(bucket) == layer.owner(bucket) }

  maps_go_by_entries()
}

// A split's saved form is always accepted, and gives back the same split, bucket for bucket.
pub proof fn saved_split_comes_back(split: Split<Int>) {
  claim Split<Int>.from_stand_in(split.stand_in()) is some(loaded)
    and loaded.salt == split.salt
    and loaded.arms == split.arms
    and every bucket in 0..bucket_count { loaded.owner(bucket) == split.owner(bucket) }

  split.saved_form_fixes_it(split.stand_in())
}

pub proof fn each_arm_holds_its_share(split: Split<Int>) {
  claim every bucket in 0..bucket_count { split.arms.has(split.owner(bucket)) }
  claim every arm in split.arms {
    range_list(0, 10_000).count(bucket => split.owner(bucket).name == arm.name) == arm.share.units
  }
}

// Every call that changes a configuration.
pub type Change =
  | widen(flag: Text, rule: Text, percent: Percent)
  | grow(layer: Text, experiment: Text, percent: Percent)
  | shrink(layer: Text, experiment: Text, percent: Percent)
  | reweigh(flag: Text, rule: Text, shares: List<(Text, Percent)>)
  | add_arm(flag: Text, rule: Text, arm: Text, value: Int)
  | remove_arm(flag: Text, rule: Text, arm: Text)
  | pin(layer: Text, experiment: Text, key: Text)
  | unpin(layer: Text, experiment: Text, key: Text)

fn apply(edit config: Config<Int, Int>, change: Change) {
  match change {
    :widen(flag, rule, percent) => config.widen(flag, rule, percent)
    :grow(layer, experiment, percent) => config.grow(layer, experiment, percent)
    :shrink(layer, experiment, percent) => config.shrink(layer, experiment, percent)
    :reweigh(flag, rule, shares) => config.reweigh(flag, rule, shares)
    :add_arm(flag, rule, arm, value) => config.add_arm(flag, rule, arm, value)
    :remove_arm(flag, rule, arm) => config.remove_arm(flag, rule, arm)
    :pin(layer, experiment, key) => config.pin(layer, experiment, key)
    :unpin(layer, experiment, key) => config.unpin(layer, experiment, key)
  }
}

// A subject's arm in any split stays the same, unless that split is reweighed. It can then only go
// from an arm that shrank to one that grew.
pub fn only_reweighing_changes_an_arm(
  edit config: Config<Int, Int>,
  change: Change,
  watched: (Str, Str),
  key: Str,
  hooks: Hooks,
) {
  claim if (old config).split_in(watched.0, watched.1) is some(before) {
    config.split_in(watched.0, watched.1) is some(after) and {
      spec was = arm_of(key, before, hooks)
      spec now = arm_of(key, after, hooks)
      (now.name == was.name and now.value == was.value)
        or (change is :reweigh(flag, rule, _)
          and flag == watched.0
          and rule == watched.1
          and after.share(was.name) is some(shrunk)
          and shrunk < was.share
          and before.share(now.name) is some(small)
          and small < now.share)
    }
  }

  apply(edit config, change)
}

spec fn arm_of(key: Str, split: Split<Int>, hooks: Hooks) -> Arm<Int> {
  split.owner(bucket_of(:split, split.salt, key, bytes => hooks.hash(bytes)))
}

// Each flag in a decision has an exposure just if an experiment or an arm gave it its value.
pub fn exposures_are_real(
  config: Config<Int, Int>,
  flag: Str,
  context: Int,
  hooks: Hooks,
) -> Decision<Int, Int> {
  claim if succeeds { has_real_exposure(result.verdict, config, context, hooks) }
  claim if succeeds {
    every _, verdict in result.upstream { has_real_exposure(verdict, config, context, hooks) }
  }

  decision = decide(config, flag, context, hooks)

  // Taking one verdict at a time keeps the search short.
  proof right_verdict_has_real_exposure(decision.verdict, decision, config, flag, context, hooks)
  prove every name, verdict in decision.upstream {
    has_real_exposure(verdict, config, context, hooks)
  } by {
    right_verdict_has_real_exposure(verdict, decision, config, name, context, hooks)
  }

  decision
}

proof fn right_verdict_has_real_exposure(
  verdict: Verdict<Int, Int>,
  decision: Decision<Int, Int>,
  config: Config<Int, Int>,
  flag: Str,
  context: Int,
  hooks: Hooks,
) {
  require is_right(verdict, decision, config, flag, context, hooks)
  claim has_real_exposure(verdict, config, context, hooks)
}

spec fn has_real_exposure(
  verdict: Verdict<Int, Int>,
  config: Config<Int, Int>,
  context: Int,
  hooks: Hooks,
) -> Bool {
  :rule(name) = verdict.reason else return verdict.exposure() is none
  flag = config.flags.get(verdict.flag) else return false
  rule = flag.rules.get(verdict.attempts.size - 1) else return false
  exposure = verdict.exposure()
    else return rule.name == name and rule.experiment is none and rule.split is none
  key = hooks.key_of(context)

  names_its_arm = match rule.split {
    none => exposure.arm is none and rule.experiment is not none
    some(split) => key is some(known)
      and exposure.arm == arm_of(known, split, hooks).name
      and verdict.value == arm_of(known, split, hooks).value
  }

  exposure.flag == flag.name
    and exposure.rule == name
    and rule.name == name
    and exposure.experiment == rule.experiment
    and names_its_arm
    and if rule.experiment is some(experiment) {
      experiment.has(key, config.layers, bytes => hooks.hash(bytes))
    } else {
      true
    }
}

// Whatever else is done, a pinned key stays pinned, and is in that experiment and in no other of
// its layer, until that very pin is undone.
pub fn pin_holds_until_unpinned(
  edit config: Config<Int, Int>,
  change: Change,
  pinned: Experiment,
  key: Str,
  other: Experiment,
  hooks: Hooks,
) {
  spec is_undone = change is :unpin(layer, experiment, unpinned)
    and layer == pinned.layer
    and experiment == pinned.name
    and unpinned == key

  claim if is_pinned(key, pinned, old config) and not is_undone {
    is_pinned(key, pinned, config)
      and pinned.has(key, config.layers, bytes => hooks.hash(bytes))
      and if other.layer == pinned.layer and other.name != pinned.name {
        not other.has(key, config.layers, bytes => hooks.hash(bytes))
      } else {
        true
      }
  }

  apply(edit config, change)
}

spec fn is_pinned(key: Str, experiment: Experiment, config: Config<Int, Int>) -> Bool {
  config.layers.get(experiment.layer) is some(layer) and layer.pinned_to(key) == experiment.name
}

// Pinning or unpinning a key changes no experiment's share.
pub fn pins_take_no_bucket(edit config: Config<Int, Int>, change: Change, watched: Experiment) {
  require change is :pin(_, _, _) | :unpin(_, _, _)
  claim if (old config).layers.get(watched.layer) is some(before) {
    config.layers.get(watched.layer) is some(after)
      and after.share(watched.name) == before.share(watched.name)
      and after.free() == before.free()
  }

  apply(edit config, change)
}

// Pinning or unpinning a key changes nothing in the decision for a subject with another key, or
// none.
pub fn pins_change_no_other_decision(
  edit config: Config<Int, Int>,
  change: Change,
  flag: Str,
  context: Int,
  hooks: Hooks,
) -> Bool {
  require change is :pin(_, _, key) | :unpin(_, _, key) and hooks.key_of(context) != key
  claim if succeeds { result }

  spec earlier = config
  before = decide(config, flag, context, hooks)
  apply(edit config, change)
  after = decide(config, flag, context, hooks)

  prove looks_the_same(earlier, config, hooks.key_of(context))
  prove has_right_upstream(before, earlier, context, hooks)
  prove has_right_upstream(after, config, context, hooks)
  prove after.upstream.size == before.upstream.size
  prove every at in 0..before.upstream.size {
    after.upstream.key_at(at) == before.upstream.key_at(at)
  }

  prove every name, _ in before.upstream { after.upstream.has(name) }
  prove every name, was in before.upstream { after.upstream.get(name) == was } by {
    upstream_agrees(earlier, before, config, after, name, context, hooks)
  }

  proof verdicts_agree(
    earlier, before, before.verdict, config, after, after.verdict, flag, context, hooks,
  )

  // `==` ignores a Map's order, which the wording and the exposures follow.
  after == before and after.upstream.keys() == before.upstream.keys()
}
