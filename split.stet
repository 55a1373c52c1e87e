// A split's arms, and the buckets that they hold.
part saved_split, split_spec, proofs/saving_splits

import ./buckets {
  Bucket, BucketCount, Percent, Span, bucket_count, buckets_in, covers, percent_of,
}
import ./division {
  Division, are_spans_of, hand_over, is_handed_over, is_in_arm_order, is_tally_of, lay_out,
  lists_each_bucket_once, owners_from, tally,
}
import ./errors { SplitError, Total }

pub data Arm<Value: Owned> { name: Text, value: Value, share: Percent }

// Several values, of which each subject gets one. Each subject has one bucket in a split, and each
// bucket belongs to one arm.
pub type Split<Value: Owned> {
  pub readonly salt: Text,
  pub readonly arms: List<Arm<Value>>,
  division: Division,
}
  claim has_distinct_arms(@arms)
  // Every bucket belongs to one of the arms, and each arm holds exactly its share.
  claim is_tally_of(counts_of(@arms), @division.listed())

pub Split is Equal

// The arms hold consecutive buckets from 0, in their order. Their names have to differ, and their
// shares have to add up to 100.
pub fn Split.new<Value: Owned + Copy>(salt: Str, arms: [Arm<Value>]) -> Split<Value>
    fails SplitError {
  claim never panics
  claim succeeds == (has_distinct_arms(arms) and arms.sum(arm => arm.share.units) == 10_000)
  claim if succeeds {
    result.salt == salt
      and identical(result.arms[..], arms)
      and is_in_arm_order(result.division.listed())
  }

  if repeated_name(arms) is some(name) { fail :duplicate_arm(name) }
  check_total(arms)
  Split { salt, arms, division: Division.of(lay_out(bucket_counts(arms))) }
}

// The arm that holds a bucket.
pub fn Split.owner(self, bucket: Bucket) -> read Arm<Value> {
  claim never panics
  claim identical(result, @arms[@division.listed()[bucket]])

  @arms[@division.owner(bucket)]
}

// Gives every arm its new share. Only the buckets that a shrinking arm gives up change hands.
internal fn Split.reweigh<Value: Owned + Copy>(edit self, shares: [(Text, Percent)])
    fails SplitError {
  claim never panics
  claim succeeds == (old self).can_reweigh(shares)
  claim if fails { identical(self, old self) } else { @is_reweighed_from(old self, shares) }

  arms = with_shares(@arms, shares)
  prove counts_of(arms) == @arms.map(arm => asked_for(shares, arm.name))
  check_total(arms)

  var owners = @division.owners()
  hand_over(edit owners, bucket_counts(@arms), bucket_counts(arms))
  @division = Division.of(owners)
  @arms = arms
}

// The same arms with these shares, which have to name each of them once.
fn with_shares<Value: Owned + Copy>(
  arms: [Arm<Value>],
  shares: [(Text, Percent)],
) -> List<Arm<Value>> fails SplitError {
  claim never panics
  claim succeeds == names_each_arm_once(shares, arms)
  claim if succeeds { has_shares(result, arms, shares) }

  names = Set.of(arms.map(arm => arm.name))
  var given = Map<Text, Percent>()
  for done, (name, share) in shares {
    invariant given.size == done
    invariant every at in 0..done {
      given.key_at(at) == shares[at].0
        and given.value_at(at) == shares[at].1
        and names.has(shares[at].0)
    }

    if not names.has(name) { fail :unknown_arm(name) }
    if given.has(name) { fail :duplicate_arm(name) }
    given[name] = share
  }

  arms.map(arm => Arm {
    ..arm,
    share: given.get(arm.name) else fail SplitError.missing_arm(arm.name),
  })
}

internal fn Split.add(edit self, name: Str, take value: Value) fails SplitError {
  claim never panics
  claim succeeds == ((old self).share(name) is none)
  claim if fails { identical(self, old self) } else { @has_added(old self, name, old value) }
  claim @moved_nobody(old self)

  if @arms.any(arm => arm.name == name) { fail :duplicate_arm(name) }
  @arms.push(Arm { name, value, share: 0 })
}

internal fn Split.remove(edit self, name: Str) fails SplitError {
  claim never panics
  claim succeeds == ((old self).share(name) == 0)
  claim if fails { identical(self, old self) } else { @has_removed(old self, name) }
  claim @moved_nobody(old self)

  at = @arms.find_where(arm => arm.name == name) else fail :unknown_arm(name)
  if @arms[at].share > 0 { fail :arm_has_share(name, @arms[at].share) }

  // The arms after it each move down one position, and keep their buckets.
  @division = Division.of(@division.owners().map(arm => if arm > at { arm - 1 } else { arm }))
  _ = @arms.remove(at)
}

// The same split, with another type for its values.
internal fn Split.convert<Value: Owned, NewValue: Owned, E>(
  self,
  new_value: fn(Value) -> NewValue fails E,
) -> Split<NewValue> fails E {
  claim if succeeds { result.has_same_arms(self) }

  arms = @arms.map(arm => Arm { name: arm.name, value: new_value(arm.value), share: arm.share })
  Split { salt: @salt, arms, division: @division }
}

fn repeated_name<Value: Owned>(arms: [Arm<Value>]) -> Text? {
  claim never panics
  claim (result is none) == has_distinct_arms(arms)

  var names = Set<Text>()
  for done, arm in arms {
    invariant names.size == done and every at in 0..done { names.key_at(at) == arms[at].name }

    if not names.add(arm.name) { return arm.name }
  }

  none
}

fn bucket_counts<Value: Owned>(arms: [Arm<Value>]) -> List<BucketCount> {
  claim result == counts_of(arms)

  arms.map(arm => buckets_in(arm.share))
}

fn check_total<Value: Owned>(arms: [Arm<Value>]) fails SplitError {
  total = bucket_counts(arms).sum()
  if total != bucket_count { fail :wrong_total(Total.units(total)) }
}
