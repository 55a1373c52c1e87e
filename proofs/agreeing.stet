// What `pins_change_no_other_decision` needs for its proof.
part of proved

// The two configurations differ only in the pins of other keys.
spec fn looks_the_same(config: Config<Int, Int>, other: Config<Int, Int>, key: Str?) -> Bool {
  identical(config.flags, other.flags) and every name, layer in config.layers {
    other.layers.get(name) is some(twin)
      and twin.name == layer.name
      and twin.salt == layer.salt
      and (if key is some(known) { twin.pinned_to(known) == layer.pinned_to(known) } else { true })
      and every bucket in 0..bucket_count { twin.owner(bucket) == layer.owner(bucket) }
  }
}

// Decisions that list the same flags in `upstream` are the same throughout.
proof fn decisions_agree(
  config: Config<Int, Int>,
  decision: Decision<Int, Int>,
  other_config: Config<Int, Int>,
  other: Decision<Int, Int>,
  flag: Str,
  context: Int,
  hooks: Hooks,
) {
  require looks_the_same(config, other_config, hooks.key_of(context))
  require is_right(decision.verdict, decision, config, flag, context, hooks)
  require is_right(other.verdict, other, other_config, flag, context, hooks)
  require has_right_upstream(decision, config, context, hooks)
  require has_right_upstream(other, other_config, context, hooks)
  require other.upstream.size == decision.upstream.size
  require every at in 0..decision.upstream.size {
    other.upstream.key_at(at) == decision.upstream.key_at(at)
  }

  claim other == decision and other.upstream.keys() == decision.upstream.keys()

  prove every name, was in decision.upstream { other.upstream.get(name) == was } by {
    upstream_agrees(config, decision, other_config, other, name, context, hooks)
  }

  verdicts_agree(
    config, decision, decision.verdict, other_config, other, other.verdict, flag, context, hooks,
  )
}

// The two decisions have the same verdict for a flag that both depend on.
proof fn upstream_agrees(
  config: Config<Int, Int>,
  decision: Decision<Int, Int>,
  other_config: Config<Int, Int>,
  other: Decision<Int, Int>,
  flag: Str,
  context: Int,
  hooks: Hooks,
) {
  require looks_the_same(config, other_config, hooks.key_of(context))
  require has_right_upstream(decision, config, context, hooks)
  require has_right_upstream(other, other_config, context, hooks)
  require decision.upstream.has(flag) and other.upstream.has(flag)
  decreases config.flags.position(flag) else 0
  claim decision.upstream[flag] == other.upstream[flag]

  prove every each in config.flags[flag].prerequisites {
    decision.upstream.get(each.flag)?.value == other.upstream.get(each.flag)?.value
  } by {
    upstream_agrees(config, decision, other_config, other, each.flag, context, hooks)
  }

  verdicts_agree(
    config,
    decision,
    decision.upstream[flag],
    other_config,
    other,
    other.upstream[flag],
    flag,
    context,
    hooks,
  )
}

// A flag has only one right verdict, given the values of its prerequisites.
proof fn verdicts_agree(
  config: Config<Int, Int>,
  decision: Decision<Int, Int>,
  verdict: Verdict<Int, Int>,
  other_config: Config<Int, Int>,
  other: Decision<Int, Int>,
  other_verdict: Verdict<Int, Int>,
  flag: Str,
  context: Int,
  hooks: Hooks,
) {
  spec key = hooks.key_of(context)

  require looks_the_same(config, other_config, key)
  require is_right(verdict, decision, config, flag, context, hooks)
  require is_right(other_verdict, other, other_config, flag, context, hooks)
  require every each in config.flags[flag].prerequisites {
    decision.upstream.get(each.flag)?.value == other.upstream.get(each.flag)?.value
  }

  claim verdict == other_verdict

  prove verdict.prerequisites == other_verdict.prerequisites
  prove every rule in config.flags[flag].rules {
    rule.takes_in(config.layers, key, c => hooks.holds(c, context), b => hooks.hash(b))
      == rule.takes_in(other_config.layers, key, c => hooks.holds(c, context), b => hooks.hash(b))
  }

  prove verdict.attempts.size == other_verdict.attempts.size
  prove every at, attempt in verdict.attempts { attempt == other_verdict.attempts[at] }
}
