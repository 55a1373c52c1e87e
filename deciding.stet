// Decides a flag, after those that it depends on. flag.stet decides each one of them.
part of featureflags

// Decides a flag for the subject that `context` describes.
// - `holds` tests one of your conditions.
// - `key_of` gives the subject's stable key, such as an account's id, or none if it has none.
// - `hash` has to give the same answers on every machine and in every run, as `xxh.xxh64` does.
//
// A condition may be large, so this doesn't ask that Condition is Copy, and can't copy one.
pub fn Config.decide<Value: Owned + Copy + Equal, Condition: Owned, Context>(
  self,
  flag: Str,
  context: Context,
  holds: pure fn(Condition, Context) -> Bool,
  key_of: pure fn(Context) -> Text?,
  hash: pure fn([u8]) -> u64,
) -> Decision<Value, Condition> fails UnknownFlag {
  claim never panics
  claim terminates
  claim fails == not @flags.has(flag)
  claim if succeeds {
    @calls_for(
      flag,
      result.verdict,
      result.upstream,
      key_of(context),
      condition => holds(condition, context),
      hash,
    )
  }

  claim if succeeds {
    every name, verdict in result.upstream {
      @calls_for(
        name,
        verdict,
        result.upstream,
        key_of(context),
        condition => holds(condition, context),
        hash,
      )
    }
  }

  claim if succeeds { @lists_only_needs_of(flag, result.upstream) }
  claim if succeeds { @is_in_order(result.upstream) }

  // Which flags are in `upstream`, and their order, depend on the flags alone.
  claim if succeeds {
    @has_flags_at(result.upstream, upstream_of(@flags[flag], @flags))
  }

  asked = @flags.position(flag) else fail UnknownFlag { flag }
  found = @flags.value_at(asked)
  key = key_of(context)

  var upstream = Map<Text, Verdict<Value, Condition>>()
  positions = upstream_of(found, @flags)
  for done, position in positions {
    invariant upstream.size == done
    invariant every at in 0..done { @flags.position(upstream.key_at(at)) == positions[at] }
    invariant every name, verdict in upstream {
      @calls_for(name, verdict, upstream, key, condition => holds(condition, context), hash)
    }

    next = @flags.value_at(position).decide(
      @conditions.value_at(position),
      upstream,
      @layers,
      key,
      condition => holds(condition, context),
      hash,
    )
    prove not upstream.has(@flags.key_at(position))
    prove @calls_for(
      @flags.key_at(position),
      next,
      upstream,
      key,
      condition => holds(condition, context),
      hash,
    )
    spec before = upstream
    spec added = next
    upstream[@flags.key_at(position)] = next
    proof @upstream_stays_right(
      @flags.key_at(position),
      added,
      before,
      upstream,
      key,
      condition => holds(condition, context),
      hash,
    )
  }

  proof @upstream_is_needed(flag, upstream, positions)

  verdict = found.decide(
    @conditions.value_at(asked),
    upstream,
    @layers,
    key,
    condition => holds(condition, context),
    hash,
  )
  Decision { verdict, upstream }
}
