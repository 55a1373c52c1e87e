// The terms that Split's claims are written in. Only claims use these definitions.
part of split

spec fn has_distinct_arms<Value: Owned>(arms: [Arm<Value>]) -> Bool {
  every at, arm in arms {
    every earlier in 0..at { arms[earlier].name != arm.name }
  }
}

spec fn counts_of<Value: Owned>(arms: [Arm<Value>]) -> [BucketCount] {
  arms.map(arm => buckets_in(arm.share))
}

internal spec fn Split.share(self, name: Str) -> Percent? {
  @arms[try @arms.find_where(arm => arm.name == name)].share
}

// The shares name each arm once, and nothing else.
spec fn names_each_arm_once<Value: Owned>(shares: [(Text, Percent)], arms: [Arm<Value>]) -> Bool {
  has_every_arm = every arm in arms {
    any each in shares { each.0 == arm.name }
  }

  has_every_arm and every at, each in shares {
    (any arm in arms { arm.name == each.0 })
      and every earlier in 0..at { shares[earlier].0 != each.0 }
  }
}

// How many buckets the shares ask for this arm to have.
spec fn asked_for(shares: [(Text, Percent)], name: Str) -> Int {
  if shares.find_where(each => each.0 == name) is some(at) { shares[at].1.units } else { 0 }
}

internal spec fn Split.can_reweigh(self, shares: [(Text, Percent)]) -> Bool {
  names_each_arm_once(shares, @arms) and @arms.sum(arm => asked_for(shares, arm.name)) == 10_000
}

// These are the same arms in the same order, and each has the share that was asked for.
spec fn has_shares<Value: Owned>(
  arms: [Arm<Value>],
  before: [Arm<Value>],
  shares: [(Text, Percent)],
) -> Bool {
  arms.size == before.size and every at, arm in arms {
    identical(arm, Arm { ..before[at], share: arm.share })
      and arm.share.units == asked_for(shares, arm.name)
  }
}

internal spec fn Split.is_reweighed_from(
  self,
  before: Split<Value>,
  shares: [(Text, Percent)],
) -> Bool {
  @salt == before.salt
    and has_shares(@arms, before.arms, shares)
    and is_handed_over(
      before.division.listed(),
      @division.listed(),
      counts_of(before.arms),
      counts_of(@arms),
    )
}

internal spec fn Split.has_added(self, before: Split<Value>, name: Str, value: Value) -> Bool {
  identical(@arms, before.arms + [Arm { name, value, share: 0 }])
}

internal spec fn Split.has_removed(self, before: Split<Value>, name: Str) -> Bool {
  before.arms.find_where(arm => arm.name == name) is some(at)
    and identical(@arms, before.arms.without(at))
}

// Every subject still has its bucket, and every bucket its arm.
internal spec fn Split.moved_nobody(self, before: Split<Value>) -> Bool {
  @salt == before.salt
    and every bucket in 0..bucket_count { identical(@owner(bucket), before.owner(bucket)) }
}

// The two are the same, apart from what their values hold.
internal spec fn Split.has_same_arms<Value: Owned, Other: Owned>(
  self,
  other: Split<Other>,
) -> Bool {
  @salt == other.salt
    and identical(@division, other.division)
    and @arms.size == other.arms.size
    and every at, arm in other.arms { @arms[at].name == arm.name and @arms[at].share == arm.share }
}
