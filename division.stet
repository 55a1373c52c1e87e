// Which arm of a split holds each bucket. An arm is known here by its position in the split.
import ./buckets { Bucket, BucketCount, bucket_count }

// The buckets that follow those of the run before, up to and including `last`.
data Run { last: Bucket, arm: Size }

// This keeps runs, since there may be thousands of splits, and most have only a few. Changes are
// worked out on a list of every bucket's owner, which is then dropped.
internal type Division { runs: List<Run> }

pub Division is Equal

// Each run is as long as it can be, so divisions with the same owners are equal.
internal fn Division.of(owners: [Size]) -> Division {
  require owners.size == bucket_count

  var runs = List<Run>()
  for bucket, arm in owners {
    if bucket == bucket_count - 1 or owners[bucket + 1] != arm {
      runs.push(Run { last: bucket, arm })
    }
  }

  Division { runs }
}

internal fn Division.owner(self, bucket: Bucket) -> Size {
  @runs[@runs.partition_point(run => run.last < bucket)].arm
}

// Lists each arm as many times as its count says, in the arms' order.
internal fn lay_out(counts: [BucketCount]) -> List<Size> {
  var arms = List<Size>()
  for arm, count in counts { arms.grow_by(count, arm) }
  arms
}
