// A split's arms, and the buckets that they hold.
part saved_split

import ./buckets { Bucket, Percent, Span, bucket_count, buckets_in, percent_of }
import ./division { Division, lay_out, owners_from, tally }
import ./errors { SplitError, Total }

pub data Arm<Value: Owned> { name: Text, value: Value, share: Percent }

// Several values, of which each subject gets one. Each subject has one bucket in a split, and each
// bucket belongs to one arm.
pub type Split<Value: Owned> {
  pub readonly salt: Text,
  pub readonly arms: List<Arm<Value>>,
  division: Division,
}

pub Split is Equal

// The arms hold consecutive buckets from 0, in their order. Their names have to differ, and their
// shares have to add up to 100.
pub fn Split.new<Value: Owned + Copy>(salt: Str, arms: [Arm<Value>]) -> Split<Value>
    fails SplitError {
  if repeated_name(arms) is some(name) { fail :duplicate_arm(name) }
  check_total(arms)
  Split { salt, arms, division: Division.of(lay_out(arms.map(arm => buckets_in(arm.share)))) }
}

// The arm that holds a bucket.
pub fn Split.owner(self, bucket: Bucket) -> read Arm<Value> { @arms[@division.owner(bucket)] }

// The same split, with another type for its values.
internal fn Split.convert<Value: Owned, NewValue: Owned, E>(
  self,
  new_value: fn(Value) -> NewValue fails E,
) -> Split<NewValue> fails E {
  arms = @arms.map(arm => Arm { name: arm.name, value: new_value(arm.value), share: arm.share })
  Split { salt: @salt, arms, division: @division }
}

fn repeated_name<Value: Owned>(arms: [Arm<Value>]) -> Text? {
  var names = Set<Text>()
  for arm in arms {
    if not names.add(arm.name) { return arm.name }
  }

  none
}

fn check_total<Value: Owned>(arms: [Arm<Value>]) fails SplitError {
  total = arms.sum(arm => buckets_in(arm.share))
  if total != bucket_count { fail :wrong_total(Total.units(total)) }
}
