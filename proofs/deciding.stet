// What `Config.decide` needs for its proof.
part of featureflags

// Deciding one more flag leaves the verdicts that were right still right.
proof fn Config.upstream_stays_right<Value: Owned + Equal, Condition: Owned>(
  self,
  flag: Str,
  next: Verdict<Value, Condition>,
  before: Map<Text, Verdict<Value, Condition>>,
  after: Map<Text, Verdict<Value, Condition>>,
  key: Str?,
  holds: pure fn(Condition) -> Bool,
  hash: pure fn([u8]) -> u64,
) {
  require every name, verdict in before { @calls_for(name, verdict, before, key, holds, hash) }
  require @calls_for(flag, next, before, key, holds, hash)
  require not before.has(flag) and after.get(flag) is some(added) and identical(added, next)
  require every other: Text {
    other == flag or identical(after.get(other), before.get(other))
  }

  claim every name, verdict in after { @calls_for(name, verdict, after, key, holds, hash) }
}

// What's known of the flags' positions holds of their names too.
proof fn Config.upstream_is_needed(
  self,
  flag: Str,
  upstream: Map<Text, Verdict<Value, Condition>>,
  positions: [Int],
) {
  require @flags.get(flag) is some(found) and is_upstream_of(found, positions, @flags)
  require @has_flags_at(upstream, positions)
  claim @lists_only_needs_of(flag, upstream)
}
