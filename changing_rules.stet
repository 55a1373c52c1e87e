// The changes that a configuration allows to one rule: to its rollout or to its split.
part of featureflags

// Widens a rule's rollout to `percent` in all. Everyone who was in it stays in it. It refuses to
// narrow one, so to roll back, build a configuration with the lower percentage.
pub fn Config.widen(edit self, flag: Str, rule: Str, percent: Percent) fails RolloutError {
  claim never panics
  claim succeeds == ((old self).rollout_percent(flag, rule) is some(current) and current <= percent)
  claim if fails { identical(self, old self) } else { @rollout_percent(flag, rule) == percent }
  claim @is_same_but_for_rule(old self, flag, rule, :percent)

  edit found = @flags.get(flag) else fail :unknown_flag(flag)
  at = found.rules.find_where(each => each.name == rule) else fail :unknown_rule(flag, rule)
  edit rollout = found.rules[at].rollout else fail :no_rollout(flag, rule)
  if percent < rollout.percent { fail :would_narrow(rollout.percent, percent) }
  rollout.percent = percent
}

// Each arm of a rule's split with its share, in the split's order.
pub fn Config.shares(self, flag: Str, rule: Str) -> List<(Text, Percent)> fails SplitError {
  claim never panics
  claim succeeds == (@split_in(flag, rule) is not none)
  claim if succeeds and @split_in(flag, rule) is some(split) {
    result.size == split.arms.size
      and every at, arm in split.arms { result[at].0 == arm.name and result[at].1 == arm.share }
  }

  @split_of(flag, rule).arms.map(arm => (arm.name, arm.share))
}

// Gives every arm of a rule's split its new share, once each and in any order. Each arm that
// shrinks gives up its highest buckets, and those that grow, in the split's order, each take the
// lowest of them. Nobody else changes arm.
pub fn Config.reweigh<Value: Owned + Copy, Condition: Owned>(
  edit self,
  flag: Str,
  rule: Str,
  shares: [(Text, Percent)],
) fails SplitError {
  claim never panics
  claim succeeds == ((old self).split_in(flag, rule) is some(before) and before.can_reweigh(shares))
  claim if fails {
    identical(self, old self)
  } else {
    (old self).split_in(flag, rule) is some(before)
      and @split_in(flag, rule) is some(after)
      and after.is_reweighed_from(before, shares)
  }

  claim @is_same_but_for_rule(old self, flag, rule, :split)

  @split_of(flag, rule).reweigh(shares)
}

// Adds an arm to a rule's split, last and at 0%, which moves nobody.
pub fn Config.add_arm(edit self, flag: Str, rule: Str, arm: Str, take value: Value)
    fails SplitError {
  claim never panics
  claim succeeds == ((old self).split_in(flag, rule) is some(before) and before.share(arm) is none)
  claim if fails {
    identical(self, old self)
  } else {
    (old self).split_in(flag, rule) is some(before)
      and @split_in(flag, rule) is some(after)
      and after.moved_nobody(before)
      and after.has_added(before, arm, old value)
  }

  claim @is_same_but_for_rule(old self, flag, rule, :split)

  @split_of(flag, rule).add(arm, value)
}

// Removes an arm that's at 0% from a rule's split, which moves nobody.
pub fn Config.remove_arm(edit self, flag: Str, rule: Str, arm: Str) fails SplitError {
  claim never panics
  claim succeeds == ((old self).split_in(flag, rule) is some(before) and before.share(arm) == 0)
  claim if fails {
    identical(self, old self)
  } else {
    (old self).split_in(flag, rule) is some(before)
      and @split_in(flag, rule) is some(after)
      and after.moved_nobody(before)
      and after.has_removed(before, arm)
  }

  claim @is_same_but_for_rule(old self, flag, rule, :split)

  @split_of(flag, rule).remove(arm)
}

fn Config.split_of(self, flag: Str, rule: Str) -> edit Split<Value> fails SplitError {
  edit found = @flags.get(flag) else fail :unknown_flag(flag)
  edit named =
    found.rules.first_where(each => each.name == rule) else fail :unknown_rule(flag, rule)
  named.split else fail :no_split(flag, rule)
}
