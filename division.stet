// Which arm of a split holds each bucket. An arm is known here by its position in the split.
part division_spec, saved_division, proofs/handing_over

import ./buckets {
  Bucket, BucketCount, Span, are_apart, bucket_count, covers, lists_no_bucket_twice,
  uncovered_span_is_apart,
}

// The buckets that follow those of the run before, up to and including `last`.
data Run { last: Bucket, arm: Size }

// This keeps runs, since there may be thousands of splits, and most have only a few. Changes are
// worked out on a list of every bucket's owner, which is then dropped.
internal type Division { runs: List<Run> }
  claim @runs.last()?.last == bucket_count - 1
  claim are_rising(@runs)

pub Division is Equal

// Each run is as long as it can be, so divisions with the same owners are equal.
internal fn Division.of(owners: [Size]) -> Division {
  require owners.size == bucket_count
  claim never panics
  claim terminates
  claim every bucket in 0..bucket_count { result.owner(bucket) == owners[bucket] }
  claim result.listed() == owners

  var runs = List<Run>()
  for bucket, arm in owners {
    invariant every at, run in runs {
      every each in start_of(runs, at)..=run.last { owners[each] == run.arm }
    }

    invariant every each in start_of(runs, runs.size)..bucket { owners[each] == owners[bucket] }

    if bucket == bucket_count - 1 or owners[bucket + 1] != arm {
      runs.push(Run { last: bucket, arm })
    }
  }

  Division { runs }
}

internal fn Division.owner(self, bucket: Bucket) -> Size {
  claim never panics
  claim terminates
  claim any at, run in @runs {
    start_of(@runs, at) <= bucket <= run.last and result == run.arm
  }

  claim every at, run in @runs {
    if start_of(@runs, at) <= bucket <= run.last { result == run.arm }
  }

  @runs[@runs.partition_point(run => run.last < bucket)].arm
}

// The owner of each bucket.
internal fn Division.owners(self) -> List<Size> {
  claim never panics
  claim result == @listed()

  var owners = List<Size>()
  for at, run in @runs {
    invariant owners.size == start_of(@runs, at)
    invariant every bucket, arm in owners { arm == @owner(bucket) }

    owners.grow_to(run.last + 1, run.arm)
  }

  owners
}

// How many buckets each arm holds.
internal fn tally(owners: [Size], arm_count: Size) -> List<BucketCount> {
  proved require owners.size == bucket_count and every arm in owners { arm < arm_count }
  claim never panics
  claim result.size == arm_count and is_tally_of(result, owners)

  var counts = List<BucketCount>.filled(arm_count, 0)
  for done, arm in owners {
    invariant counts.size == arm_count and is_tally_of(counts, owners[..done])

    counts[arm] += 1
  }

  counts
}

// Takes each arm from the number of buckets that it holds to the number that's wanted. One that
// shrinks gives up its highest. Those that grow, in order, each take the lowest of what's given up.
internal fn hand_over(edit owners: List<Size>, held: [BucketCount], wanted: [BucketCount]) {
  proved require owners.size == bucket_count and is_tally_of(held, owners)
  proved require wanted.size == held.size and wanted.sum() == bucket_count
  claim never panics
  claim owners.size == bucket_count and is_tally_of(wanted, owners)
  claim is_handed_over(old owners, owners, held, wanted)

  var spare = excess(held, wanted)
  needed = excess(wanted, held)
  prove spare.sum() == needed.sum() and needed.sum() <= bucket_count by {
    excesses_balance(held, wanted, spare, needed)
  }

  var takers = lay_out(needed)

  // Going down from the top, the highest bucket that's given up meets the last arm that grows.
  for bucket in reverse 0..owners.size {
    invariant takers.size == spare.sum() and is_in_arm_order(takers)
    invariant every arm in takers { arm < held.size and wanted[arm] > held[arm] }
    invariant every arm, left in spare { left == 0 or wanted[arm] < held[arm] }
    invariant every arm, left in spare { left <= (old owners)[..bucket].count(each => each == arm) }
    invariant every arm, left in spare {
      owners.count(each => each == arm) - left + takers.count(each => each == arm) == wanted[arm]
    }

    invariant every high in bucket..bucket_count {
      spec was = (old owners)[high]
      spec now = owners[high]
      if now == was {
        spare[was] == 0
      } else {
        wanted[was] < held[was] and wanted[now] > held[now] and every arm in takers { arm <= now }
      }
    }

    giver = owners[bucket]
    if spare[giver] > 0 {
      spare[giver] -= 1
      owners[bucket] = takers.pop() else panic("as many buckets are wanted as are given up")
    }
  }

  prove every left in spare { left == 0 }
  prove takers.size == 0
}

// By how much each count is above the other list's, or 0 if it isn't.
fn excess(counts: [BucketCount], others: [BucketCount]) -> List<BucketCount> {
  proved require others.size == counts.size
  claim never panics
  claim result.size == counts.size
  claim every arm, count in counts { result[arm] == max(count - others[arm], 0) }

  List.filled_by(counts.size, arm => max(counts[arm] - others[arm], 0))
}

// Lists each arm as many times as its count says, in the arms' order.
internal fn lay_out(counts: [BucketCount]) -> List<Size> {
  proved require counts.sum() <= bucket_count
  claim never panics
  claim is_tally_of(counts, result) and is_in_arm_order(result)

  var arms = List<Size>()
  for arm, count in counts { arms.grow_by(count, arm) }

  arms
}
