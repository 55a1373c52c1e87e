// The terms that Division's claims are written in. Only claims use these definitions.
part of division

// The owner of each bucket.
internal spec fn Division.listed(self) -> [Size] {
  claim result.size == bucket_count
  claim every bucket in 0..bucket_count { result[bucket] == @owner(bucket) }

  range_list(0, bucket_count).map(bucket => @owner(bucket))
}

spec fn start_of(runs: [Run], at: Int) -> Int {
  if 0 < at <= runs.size { runs[at - 1].last + 1 } else { 0 }
}

// Each run ends above all those before it.
spec fn are_rising(runs: [Run]) -> Bool {
  every at, run in runs {
    every earlier in 0..at { runs[earlier].last < run.last }
  }
}

// No arm is listed after a later one, though each may be listed many times.
internal spec fn is_in_arm_order(arms: [Size]) -> Bool {
  every at, arm in arms {
    every earlier in 0..at { arms[earlier] <= arm }
  }
}

// Every owner has a count, which is how often it's listed.
internal spec fn is_tally_of(counts: [BucketCount], owners: [Size]) -> Bool {
  are_known = every arm in owners { arm < counts.size }
  are_known
    and counts.sum() == owners.size
    and every arm, count in counts { count == owners.count(each => each == arm) }
}

// A bucket only went from an arm that shrank to one that grew. Its old arm kept no higher bucket,
// and no higher one went to an earlier arm.
internal spec fn is_handed_over(
  before: [Size],
  after: [Size],
  held: [BucketCount],
  wanted: [BucketCount],
) -> Bool {
  after.size == before.size and every bucket, was in before {
    spec now = after[bucket]
    if now != was {
      was < min(held.size, wanted.size)
        and now < min(held.size, wanted.size)
        and wanted[was] < held[was]
        and wanted[now] > held[now]
        and every higher in bucket..before.size {
          if after[higher] == before[higher] { after[higher] != was } else { now <= after[higher] }
        }
    }
  }
}

// Each arm's spans list just the buckets that it holds, once each.
internal spec fn are_spans_of(spans: [List<Span>], owners: [Size]) -> Bool {
  are_known = every arm in owners { arm < spans.size }
  are_known and owners.size == bucket_count and every arm, held in spans {
    are_apart(held)
      and every bucket in 0..bucket_count { covers(held, bucket) == (owners[bucket] == arm) }
  }
}

internal spec fn lists_each_bucket_once(spans: [List<Span>]) -> Bool {
  lists_no_bucket_twice(spans) and every bucket in 0..bucket_count {
    any held in spans { covers(held, bucket) }
  }
}
