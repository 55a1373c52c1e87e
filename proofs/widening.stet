// What `widening_keeps_the_decision` needs for its proof.
part of proved

// A flag's prerequisites come before it, so a change to its rules can't reach them.
proof fn prerequisites_stay(
  narrow: Config<Int, Int>,
  before: Decision<Int, Int>,
  config: Config<Int, Int>,
  after: Decision<Int, Int>,
  flag: Str,
  context: Int,
  hooks: Hooks,
) {
  require is_right(before.verdict, before, narrow, flag, context, hooks)
  require is_right(after.verdict, after, config, flag, context, hooks)
  require has_right_upstream(before, narrow, context, hooks)
  require has_right_upstream(after, config, context, hooks)
  require not before.upstream.has(flag) and identical(narrow.layers, config.layers)
  require every name, was in narrow.flags {
    name == flag or (config.flags.get(name) is some(now) and identical(was, now))
  }

  require identical(narrow.flags[flag].prerequisites, config.flags[flag].prerequisites)
  claim after.verdict.prerequisites == before.verdict.prerequisites

  prove every name, was in before.upstream {
    if after.upstream.get(name) is some(now) { now.value == was.value }
  } by {
    same_flags_give_same_value(narrow, before, config, after, name, context, hooks)
  }
}

// Two decisions agree on a flag that both depend on, if their configurations agree on all that the
// first depends on.
proof fn same_flags_give_same_value(
  config: Config<Int, Int>,
  decision: Decision<Int, Int>,
  other_config: Config<Int, Int>,
  other: Decision<Int, Int>,
  flag: Str,
  context: Int,
  hooks: Hooks,
) {
  require has_right_upstream(decision, config, context, hooks)
  require has_right_upstream(other, other_config, context, hooks)
  require identical(config.layers, other_config.layers)
  require every name, _ in decision.upstream {
    identical(config.flags.get(name), other_config.flags.get(name))
  }

  require decision.upstream.has(flag) and other.upstream.has(flag)
  decreases config.flags.position(flag) else 0
  claim decision.upstream[flag].value == other.upstream[flag].value

  prove every each in config.flags[flag].prerequisites {
    decision.upstream.get(each.flag)?.value == other.upstream.get(each.flag)?.value
  } by {
    same_flags_give_same_value(config, decision, other_config, other, each.flag, context, hooks)
  }
}
