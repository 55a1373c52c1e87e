// What `Config.decide` needs for its proof.
part of featureflags

// Deciding one more flag leaves the verdicts that were right still right.
proof fn Config.upstream_stays_right<Value: Owned + Equal, Condition: Owned, Context>(
  self,
  flag: Str,
  before: Map<Text, Verdict<Value, Condition>>,
  after: Map<Text, Verdict<Value, Condition>>,
  key: Str?,
  context: Context,
  holds: pure fn(Condition, Context) -> Bool,
  hash: pure fn([u8]) -> u64,
) {
  require @calls_for_each(before, key, context, holds, hash)
  require not before.has(flag)
  require after.get(flag) is some(added)
    and @calls_for(flag, added, before, key, context, holds, hash)
  require every other: Text {
    other == flag or identical(after.get(other), before.get(other))
  }

  claim @calls_for_each(after, key, context, holds, hash)
}

// What's known of the flags' positions holds of their names too.
proof fn Config.upstream_is_needed(
  self,
  flag: Str,
  upstream: Map<Text, Verdict<Value, Condition>>,
  positions: [Int],
) {
  require @flags.get(flag) is some(found) and is_upstream_of(found, positions, @flags)
  require @has_flags_at(upstream, positions)
  claim @lists_only_needs_of(flag, upstream)
}
