// What `Config.decide` needs for its proof.
part of featureflags

// Deciding one more flag leaves the verdicts that were right still right.
proof fn Config.upstream_stays_right<Value: Owned + Equal, Condition: Owned>(
  self,
  flag: Str,
  before: Map<Text, Verdict<Value, Condition>>,
  after: Map<Text, Verdict<Value, Condition>>,
  key: Str?,
  holds: pure fn(Condition) -> Bool,
  hash: pure fn([u8]) -> u64,
) {
  require @calls_for_each(before, key, holds, hash)
  require not before.has(flag)
  require after.get(flag) is some(added) and @calls_for(flag, added, before, key, holds, hash)
  require every other: Text {
    other == flag or identical(after.get(other), before.get(other))
  }

  claim @calls_for_each(after, key, holds, hash)
}

// What's known of the flags' positions holds of their names too.
proof fn Config.upstream_is_needed(
  self,
  flag: Str,
  upstream: Map<Text, Verdict<Value, Condition>>,
) {
  require @flags.has(flag) and @has_flags_at(upstream, upstream_of(@flags[flag], @flags))
  claim @lists_only_needs_of(flag, upstream)
}
