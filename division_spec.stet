// The terms that the claims of division.stet and spans.stet are written in. Only claims use these
// definitions.
part of division

// The owner of each bucket.
internal spec fn Division.listed(self) -> [Size] {
  claim result.size == bucket_count
  claim every bucket in 0..bucket_count { result[bucket] == @owner(bucket) }

  range_list(0, bucket_count).map(bucket => @owner(bucket))
}

spec fn start_of(runs: [Run], at: Int) -> Int {
  if 0 < at <= runs.size { runs[at - 1].last + 1 } else { 0 }
}

// Each run ends above all those before it.
spec fn are_rising(runs: [Run]) -> Bool {
  every at, run in runs {
    every earlier in 0..at { runs[earlier].last < run.last }
  }
}

// No arm is listed after a later one, though each may be listed many times.
internal spec fn is_in_arm_order(arms: [Size]) -> Bool {
  every at, arm in arms {
    every earlier in 0..at { arms[earlier] <= arm }
  }
}

// Every owner has a count, which is how often it's listed.
internal spec fn is_tally_of(counts: [BucketCount], owners: [Size]) -> Bool {
  are_known = every arm in owners { arm < counts.size }
  are_known
    and counts.sum() == owners.size
    and every arm, count in counts { count == owners.count(each => each == arm) }
}

// A bucket only went from an arm that shrank to one that grew. Its old arm kept no higher bucket,
// and no higher one went to an earlier arm.
internal spec fn is_handed_over(
  before: [Size],
  after: [Size],
  held: [BucketCount],
  wanted: [BucketCount],
) -> Bool {
  after.size == before.size and every bucket, was in before {
    spec now = after[bucket]
    if now != was {
      was < min(held.size, wanted.size)
        and now < min(held.size, wanted.size)
        and wanted[was] < held[was]
        and wanted[now] > held[now]
        and every higher in bucket..before.size {
          if after[higher] == before[higher] { after[higher] != was } else { now <= after[higher] }
        }
    }
  }
}

// Each owner's spans list just the buckets that it holds, and any other bucket is nobody's.
internal spec fn are_spans_of(spans: [List<Span>], owners: [Size]) -> Bool {
  are_known = every owner in owners { owner <= spans.size }
  are_known
    and owners.size == bucket_count
    and every owner, held in spans { lists_buckets_of(owner, held, owners) }
}

// These spans list just the buckets that the owner holds, once each.
spec fn lists_buckets_of<Owner: Equal>(owner: Owner, held: [Span], owners: [Owner]) -> Bool {
  are_apart(held) and every bucket, each in owners { covers(held, bucket) == (each == owner) }
}

internal spec fn lists_no_bucket_twice(spans: [List<Span>]) -> Bool {
  every owner, held in spans {
    are_apart(held) and every earlier in 0..owner {
      every bucket in 0..bucket_count {
        not (covers(held, bucket) and covers(spans[earlier], bucket))
      }
    }
  }
}

internal spec fn lists_every_bucket(spans: [List<Span>]) -> Bool {
  every bucket in 0..bucket_count {
    any held in spans { covers(held, bucket) }
  }
}

spec fn are_distinct_owners<Owner: Equal>(listed: [Owner], nobody: Owner) -> Bool {
  every at, owner in listed {
    owner != nobody and every earlier in 0..at { listed[earlier] != owner }
  }
}

// The first `count` owners hold just the buckets in their spans, and the rest are nobody's.
spec fn are_read_from<Owner: Equal>(
  owners: [Owner],
  spans: [List<Span>],
  listed: [Owner],
  nobody: Owner,
  count: Int,
) -> Bool {
  are_known = every owner in owners {
    owner == nobody or any at in 0..count { owner == listed[at] }
  }

  owners.size == bucket_count
    and are_known
    and every at in 0..count { lists_buckets_of(listed[at], spans[at], owners) }
}

spec fn are_nobodys<Owner: Equal>(held: [Span], owners: [Owner], nobody: Owner) -> Bool {
  every bucket, owner in owners {
    if covers(held, bucket) { owner == nobody }
  }
}

// The buckets in the spans have gone to the owner, and any other is as it was.
spec fn are_given<Owner: Equal>(
  after: [Owner],
  before: [Owner],
  held: [Span],
  owner: Owner,
) -> Bool {
  after.size == before.size and every bucket, now in after {
    now == if covers(held, bucket) { owner } else { before[bucket] }
  }
}
