// Which arm of a split holds each bucket. An arm is known here by its position in the split.
import ./buckets { Bucket, BucketCount, Span, bucket_count }

// The buckets that follow those of the run before, up to and including `last`.
data Run { last: Bucket, arm: Size }

// This keeps runs, since there may be thousands of splits, and most have only a few. Changes are
// worked out on a list of every bucket's owner, which is then dropped.
internal type Division { runs: List<Run> }

pub Division is Equal

// Each run is as long as it can be, so divisions with the same owners are equal.
internal fn Division.of(owners: [Size]) -> Division {
  require owners.size == bucket_count

  var runs = List<Run>()
  for bucket, arm in owners {
    if bucket == bucket_count - 1 or owners[bucket + 1] != arm {
      runs.push(Run { last: bucket, arm })
    }
  }

  Division { runs }
}

internal fn Division.owner(self, bucket: Bucket) -> Size {
  @runs[@runs.partition_point(run => run.last < bucket)].arm
}

// The owner of each bucket.
internal fn Division.owners(self) -> List<Size> {
  var owners = List<Size>()
  for run in @runs { owners.grow_to(run.last + 1, run.arm) }
  owners
}

// The buckets that each arm holds, from the lowest up.
internal fn Division.spans(self, arm_count: Size) -> List<List<Span>> {
  var spans = List.filled(arm_count, List<Span>())
  for at, run in @runs {
    first = if at == 0 { 0 } else { @runs[at - 1].last + 1 }
    spans[run.arm].push(Span { first, last: run.last })
  }

  spans
}

// Each bucket's owner, given each arm's buckets. It's none if a bucket is left out or listed twice.
internal fn owners_from(spans: [List<Span>]) -> List<Size>? {
  var owners = List<Size>.filled(bucket_count, 0), is_listed = List.filled(bucket_count, false)
  for arm, held in spans {
    for span in held {
      for bucket in span.first..=span.last {
        if is_listed[bucket] { return none }
        is_listed[bucket] = true
        owners[bucket] = arm
      }
    }
  }

  if is_listed.has(false) { none } else { owners }
}

// How many buckets each arm holds.
internal fn tally(owners: [Size], arm_count: Size) -> List<BucketCount> {
  var counts = List<BucketCount>.filled(arm_count, 0)
  for arm in owners { counts[arm] += 1 }
  counts
}

// Takes each arm from the number of buckets that it holds to the number that's wanted. One that
// shrinks gives up its highest. Those that grow, in order, each take the lowest of what's given up.
internal fn hand_over(edit owners: List<Size>, held: [BucketCount], wanted: [BucketCount]) {
  var spare = excess(held, wanted)
  var takers = lay_out(excess(wanted, held))

  // Going down from the top, the highest bucket that's given up meets the last arm that grows.
  for bucket in reverse 0..owners.size {
    giver = owners[bucket]
    if spare[giver] > 0 {
      spare[giver] -= 1
      owners[bucket] = takers.pop() else panic("as many buckets are wanted as are given up")
    }
  }
}

// By how much each count is above the other list's, or 0 if it isn't.
fn excess(counts: [BucketCount], others: [BucketCount]) -> List<BucketCount> {
  List.filled_by(counts.size, arm => max(counts[arm] - others[arm], 0))
}

// Lists each arm as many times as its count says, in the arms' order.
internal fn lay_out(counts: [BucketCount]) -> List<Size> {
  var arms = List<Size>()
  for arm, count in counts { arms.grow_by(count, arm) }
  arms
}
