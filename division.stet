// Which arm of a split holds each bucket. An arm is known here by its position in the split.
import ./buckets { Bucket, BucketCount, Span, bucket_count }

// The buckets that follow those of the run before, up to and including `last`.
data Run { last: Bucket, arm: Size }

// This keeps runs, since there may be thousands of splits, and most have only a few. Changes are
// worked out on a list of every bucket's owner, which is then dropped.
internal type Division { runs: List<Run> }

pub Division is Equal

// Each run is as long as it can be, so divisions with the same owners are equal.
internal fn Division.of(owners: [Size]) -> Division {
  require owners.size == bucket_count

  var runs = List<Run>()
  for bucket, arm in owners {
    if bucket == bucket_count - 1 or owners[bucket + 1] != arm {
      runs.push(Run { last: bucket, arm })
    }
  }

  Division { runs }
}

internal fn Division.owner(self, bucket: Bucket) -> Size {
  @runs[@runs.partition_point(run => run.last < bucket)].arm
}

// The buckets that each arm holds, from the lowest up.
internal fn Division.spans(self, arm_count: Size) -> List<List<Span>> {
  var spans = List.filled(arm_count, List<Span>())
  for at, run in @runs {
    first = if at == 0 { 0 } else { @runs[at - 1].last + 1 }
    spans[run.arm].push(Span { first, last: run.last })
  }

  spans
}

// Each bucket's owner, given each arm's buckets. It's none if a bucket is left out or listed twice.
internal fn owners_from(spans: [List<Span>]) -> List<Size>? {
  var owners = List<Size>.filled(bucket_count, 0), is_listed = List.filled(bucket_count, false)
  for arm, held in spans {
    for span in held {
      for bucket in span.first..=span.last {
        if is_listed[bucket] { return none }
        is_listed[bucket] = true
        owners[bucket] = arm
      }
    }
  }

  if is_listed.has(false) { none } else { owners }
}

// How many buckets each arm holds.
internal fn tally(owners: [Size], arm_count: Size) -> List<BucketCount> {
  var counts = List<BucketCount>.filled(arm_count, 0)
  for arm in owners { counts[arm] += 1 }
  counts
}

// Lists each arm as many times as its count says, in the arms' order.
internal fn lay_out(counts: [BucketCount]) -> List<Size> {
  var arms = List<Size>()
  for arm, count in counts { arms.grow_by(count, arm) }
  arms
}
