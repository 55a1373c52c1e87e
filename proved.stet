// The package's promises that take several calls to state, or that say what must never happen to a
// subject. A promise about one call is a claim on that call. This file is only here for its proofs,
// and users can't import it.
//
// proved_spec.stet has the terms that these are written in, and proofs/ has their lemmas.
part proved_spec, proofs/agreeing, proofs/exposing, proofs/ranking, proofs/widening

import ./buckets { bucket_count, bucket_of }
import ./featureflags { Arm, Config, Decision, Experiment, Flag, Layer, Percent, Split, Verdict }
import ./prerequisites { next_around }

// ---- Building ----

// Flags and layers that have no fault are never refused.
pub fn sound_configuration_is_built(
  flags: [Flag<Int, Int>],
  layers: [Layer],
  ranks: Map<Text, Int>,
) -> Config<Int, Int> {
  claim if is_sound(flags, layers, ranks) { succeeds }

  Config<Int, Int>.build(flags, layers) catch problem {
    proof if problem is :circular_prerequisites(circle) { rank_cannot_always_fall(circle, ranks) }
    fail problem
  }
}

// ---- Deciding ----

// Every verdict in a decision is the one that its flag calls for, whatever functions are passed.
// The promises below all decide through this.
pub fn decide(
  config: Config<Int, Int>,
  flag: Str,
  context: Int,
  hooks: Hooks,
) -> Decision<Int, Int> {
  claim if succeeds {
    is_right(result.verdict, result, config, flag, context, hooks)
  }

  claim if succeeds { has_right_upstream(result, config, context, hooks) }

  config.decide(
    flag,
    context,
    (c, x) => hooks.holds(c, x),
    x => hooks.key_of(x),
    b => hooks.hash(b),
  )
}

// Each flag in a decision has an exposure just if an experiment or an arm gave it its value.
pub fn exposures_are_real(
  config: Config<Int, Int>,
  flag: Str,
  context: Int,
  hooks: Hooks,
) -> Decision<Int, Int> {
  claim if succeeds { has_real_exposure(result.verdict, config, context, hooks) }
  claim if succeeds {
    every _, verdict in result.upstream { has_real_exposure(verdict, config, context, hooks) }
  }

  decision = decide(config, flag, context, hooks)

  // Taking one verdict at a time keeps the search short.
  proof right_verdict_has_real_exposure(decision.verdict, decision, config, flag, context, hooks)
  prove every name, verdict in decision.upstream {
    has_real_exposure(verdict, config, context, hooks)
  } by {
    right_verdict_has_real_exposure(verdict, decision, config, name, context, hooks)
  }

  decision
}

// ---- Rollouts ----

// Whoever was in any rollout of any flag is still in it after a widening.
pub fn widening_drops_nobody(
  edit config: Config<Int, Int>,
  flag: Str,
  rule: Str,
  percent: Percent,
  key: Str,
  hooks: Hooks,
) {
  claim every name, before in old config.flags {
    config.flags.get(name) is some(after)
      and after.rules.size == before.rules.size
      and every at in 0..before.rules.size {
        if before.rules[at].rollout is some(narrow)
            and narrow.has(key, bytes => hooks.hash(bytes)) {
          after.rules[at].rollout is some(wide) and wide.has(key, bytes => hooks.hash(bytes))
        }
      }
  }

  config.widen(flag, rule, percent)
}

// After a widening, a subject gets the flag's value from the widened rule, or else just as it did.
// So whoever got it from that rule still does.
pub fn widening_keeps_the_decision(
  edit config: Config<Int, Int>,
  flag: Str,
  rule: Str,
  percent: Percent,
  context: Int,
  hooks: Hooks,
) -> Bool {
  claim if succeeds { result }

  spec narrow = config
  before = decide(config, flag, context, hooks)
  config.widen(flag, rule, percent)
  after = decide(config, flag, context, hooks)

  proof prerequisites_stay(narrow, before, config, after, flag, context, hooks)
  prove config.flags[flag].is_same_but_for_rule(narrow.flags[flag], rule, :percent)

  if after.verdict.reason == before.verdict.reason {
    after.value() == before.value()
  } else {
    after.verdict.reason == :rule(rule)
  }
}

// ---- Experiments ----

// No subject gets values from two experiments of one layer. Two contexts with the same key are one
// subject, however else they differ.
pub fn nobody_is_in_two_experiments(
  config: Config<Int, Int>,
  flags: (Str, Str),
  contexts: (Int, Int),
  hooks: Hooks,
) -> Bool {
  require hooks.key_of(contexts.0) == hooks.key_of(contexts.1)
  claim if succeeds { result }

  first = experiment_entered(config, flags.0, contexts.0, hooks) else return true
  second = experiment_entered(config, flags.1, contexts.1, hooks) else return true
  first.layer != second.layer or first.name == second.name
}

// Whoever was in any experiment of any layer is still in it after one grows, and nobody has
// entered any but that one.
pub fn growth_moves_nobody(
  edit config: Config<Int, Int>,
  grown: Experiment,
  percent: Percent,
  watched: Experiment,
  key: Str,
  hooks: Hooks,
) {
  claim if watched.has(key, old config.layers, bytes => hooks.hash(bytes)) {
    watched.has(key, config.layers, bytes => hooks.hash(bytes))
  }

  claim if watched != grown and watched.has(key, config.layers, bytes => hooks.hash(bytes)) {
    watched.has(key, old config.layers, bytes => hooks.hash(bytes))
  }

  config.grow(grown.layer, grown.name, percent)
}

// Rolling an experiment back brings nobody into any experiment of any layer, and takes nobody out
// of any but that one.
pub fn rollback_only_takes_out(
  edit config: Config<Int, Int>,
  rolled_back: Experiment,
  percent: Percent,
  watched: Experiment,
  key: Str,
  hooks: Hooks,
) {
  claim if watched.has(key, config.layers, bytes => hooks.hash(bytes)) {
    watched.has(key, old config.layers, bytes => hooks.hash(bytes))
  }

  claim if watched != rolled_back
      and watched.has(key, old config.layers, bytes => hooks.hash(bytes)) {
    watched.has(key, config.layers, bytes => hooks.hash(bytes))
  }

  config.shrink(rolled_back.layer, rolled_back.name, percent)
}

// ---- Pins ----

// Whatever else is done, a pinned key stays pinned, and is in that experiment and in no other of
// its layer, until that very pin is undone.
pub fn pin_holds_until_unpinned(
  edit config: Config<Int, Int>,
  change: Change,
  pinned: Experiment,
  key: Str,
  other: Experiment,
  hooks: Hooks,
) {
  spec is_undone = change is :unpin(layer, experiment, unpinned)
    and layer == pinned.layer
    and experiment == pinned.name
    and unpinned == key

  claim if is_pinned(key, pinned, old config) and not is_undone {
    is_pinned(key, pinned, config)
      and pinned.has(key, config.layers, bytes => hooks.hash(bytes))
      and if other.layer == pinned.layer and other.name != pinned.name {
        not other.has(key, config.layers, bytes => hooks.hash(bytes))
      } else {
        true
      }
  }

  apply(edit config, change)
}

// Pinning or unpinning a key changes no experiment's share.
pub fn pins_take_no_bucket(edit config: Config<Int, Int>, change: Change, watched: Experiment) {
  require change is :pin(_, _, _) | :unpin(_, _, _)
  claim if (old config).layers.get(watched.layer) is some(before) {
    config.layers.get(watched.layer) is some(after)
      and after.share(watched.name) == before.share(watched.name)
      and after.free() == before.free()
  }

  apply(edit config, change)
}

// Pinning or unpinning a key changes nothing in the decision for a subject with another key, or
// none.
pub fn pins_change_no_other_decision(
  edit config: Config<Int, Int>,
  change: Change,
  flag: Str,
  context: Int,
  hooks: Hooks,
) -> Bool {
  require change is :pin(_, _, key) | :unpin(_, _, key) and hooks.key_of(context) != key
  claim if succeeds { result }

  spec earlier = config
  before = decide(config, flag, context, hooks)
  apply(edit config, change)
  after = decide(config, flag, context, hooks)

  proof decisions_agree(earlier, before, config, after, flag, context, hooks)

  // `==` ignores a Map's order, which the wording and the exposures follow.
  after == before and after.upstream.keys() == before.upstream.keys()
}

// ---- Splits ----

// Every bucket of a split belongs to one of its arms, and each arm holds exactly its share.
pub proof fn each_arm_holds_its_share(split: Split<Int>) {
  claim every bucket in 0..bucket_count { split.arms.has(split.owner(bucket)) }
  claim every arm in split.arms {
    range_list(0, 10_000).count(bucket => split.owner(bucket).name == arm.name) == arm.share.units
  }
}

// A subject's arm in any split stays the same, unless that split is reweighed. It can then only go
// from an arm that shrank to one that grew.
pub fn only_reweighing_changes_an_arm(
  edit config: Config<Int, Int>,
  change: Change,
  watched: (Str, Str),
  key: Str,
  hooks: Hooks,
) {
  claim if (old config).split_in(watched.0, watched.1) is some(before) {
    config.split_in(watched.0, watched.1) is some(after) and {
      spec was = arm_of(key, before, hooks)
      spec now = arm_of(key, after, hooks)
      (now.name == was.name and now.value == was.value)
        or (change is :reweigh(flag, rule, _)
          and flag == watched.0
          and rule == watched.1
          and after.share(was.name) is some(shrunk)
          and shrunk < was.share
          and before.share(now.name) is some(small)
          and small < now.share)
    }
  }

  apply(edit config, change)
}

// ---- Saving ----

// A layer's saved form is always accepted, and gives back the same layer, with every bucket and
// pin. Both calls end without a panic, unless memory runs out.
pub proof fn saved_layer_comes_back(layer: Layer) {
  claim Layer.from_stand_in(layer.stand_in()) is some(loaded)
    and loaded.name == layer.name
    and loaded.salt == layer.salt
    and loaded.experiments.keys() == layer.experiments.keys()
    and loaded.kept_pins(layer)
    and every bucket in 0..bucket_count { loaded.owner(bucket) == layer.owner(bucket) }

  maps_go_by_entries()
}

// A split's saved form is always accepted, and gives back the same split, bucket for bucket.
pub proof fn saved_split_comes_back(split: Split<Int>) {
  claim Split<Int>.from_stand_in(split.stand_in()) is some(loaded)
    and loaded.salt == split.salt
    and loaded.arms == split.arms
    and every bucket in 0..bucket_count { loaded.owner(bucket) == split.owner(bucket) }

  split.saved_form_fixes_it(split.stand_in())
}
