// Decides a flag, after those that it depends on. flag.stet decides each one of them.
part of featureflags

// Decides a flag for the subject that `context` describes.
// - `holds` tests one of your conditions.
// - `key_of` gives the subject's stable key, such as an account's id, or none if it has none.
// - `hash` has to give the same answers on every machine and in every run, as `xxh.xxh64` does.
//
// A condition may be large, so this doesn't ask that Condition is Copy, and can't copy one.
pub fn Config.decide<Value: Owned + Copy + Equal, Condition: Owned, Context>(
  self,
  flag: Str,
  context: Context,
  holds: pure fn(Condition, Context) -> Bool,
  key_of: pure fn(Context) -> Text?,
  hash: pure fn([u8]) -> u64,
) -> Decision<Value, Condition> fails UnknownFlag {
  claim never panics
  claim terminates
  claim fails == not @flags.has(flag)
  claim if succeeds {
    @has_right_verdicts(result, flag, key_of(context), context, holds, hash)
  }

  claim if succeeds { @lists_only_needs_of(flag, result.upstream) }
  claim if succeeds { @is_in_order(result.upstream) }

  // Which flags are in `upstream`, and their order, depend on the flags alone.
  claim if succeeds {
    @has_flags_at(result.upstream, upstream_of(@flags[flag], @flags))
  }

  asked = @flags.position(flag) else fail UnknownFlag { flag }
  key = key_of(context)

  var upstream = Map<Text, Verdict<Value, Condition>>()
  positions = upstream_of(@flags.value_at(asked), @flags)
  for done, position in positions {
    invariant @has_flags_at(upstream, positions[..done])
    invariant @calls_for_each(upstream, key, context, holds, hash)

    name = @flags.key_at(position)
    spec before = upstream  // The lemma below compares the map with how it was.
    upstream[name] = @verdict_at(position, upstream, key, context, holds, hash)
    proof @upstream_stays_right(name, before, upstream, key, context, holds, hash)
  }

  proof @upstream_is_needed(flag, upstream, positions)
  verdict = @verdict_at(asked, upstream, key, context, holds, hash)
  Decision { verdict, upstream }
}

// Decides just the flag at this position, given the verdicts of its prerequisites. It's inline
// since every decision would pay for the call.
inline fn Config.verdict_at<Value: Owned + Copy + Equal, Condition: Owned, Context>(
  self,
  at: Size,
  upstream: Map<Text, Verdict<Value, Condition>>,
  key: Str?,
  context: Context,
  holds: pure fn(Condition, Context) -> Bool,
  hash: pure fn([u8]) -> u64,
) -> Verdict<Value, Condition> {
  proved require at < @flags.size
  proved require every each in @flags.value_at(at).prerequisites { upstream.has(each.flag) }
  claim never panics
  claim @calls_for(@flags.key_at(at), result, upstream, key, context, holds, hash)

  @flags.value_at(at).decide(
    @conditions.value_at(at),
    upstream,
    @layers,
    key,
    condition => holds(condition, context),
    hash,
  )
}
