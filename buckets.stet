// How subjects are spread over buckets, and how many buckets a percentage stands for.
part proofs/reading_spans

pub const bucket_count = 10_000

pub type Bucket = Int where 0 <= it < bucket_count
pub type BucketCount = Int where 0 <= it <= bucket_count

// The buckets from `first` to `last`, including both.
pub data Span { first: Bucket, last: Bucket } where first <= last

// Each hundredth of a percent is one bucket, so nothing is rounded.
pub type Percent = Decimal(2) where 0 <= it <= 100

internal fn buckets_in(percent: Percent) -> BucketCount { percent.units }
internal fn percent_of(count: BucketCount) -> Percent { Percent.units(count) }

// This is hashed too, so that a rollout, a layer and a split are independent even if they have one
// salt.
internal type Purpose = rollout | layer | split

// Changing what's hashed would move every subject of every user to another bucket. The salt's size
// is there so that salt "a:b" with key "c" differs from salt "a" with key "b:c".
internal fn bucket_of(purpose: Purpose, salt: Str, key: Str, hash: pure fn([u8]) -> u64) -> Bucket {
  claim result == hash(bytes_to_hash(purpose, salt, key)) % 10_000

  Int(hash("{purpose.name}:{salt.size}:{salt}:{key}") % bucket_count)
}

// The format that NOTES.md promises. The salt and the key go in byte for byte.
spec fn bytes_to_hash(purpose: Purpose, salt: Str, key: Str) -> [u8] {
  prefix = match purpose {
    :rollout => "rollout:".bytes
    :layer => "layer:".bytes
    :split => "split:".bytes
  }

  prefix + signed_decimal(salt.bytes.size) + [':'] + salt.bytes + [':'] + key.bytes
}

internal spec fn covers(spans: [Span], bucket: Int) -> Bool {
  any span in spans { span.first <= bucket <= span.last }
}

internal spec fn are_apart(spans: [Span]) -> Bool {
  every at, span in spans {
    every earlier in 0..at {
      spans[earlier].last < span.first or span.last < spans[earlier].first
    }
  }
}

internal spec fn lists_no_bucket_twice(spans: [List<Span>]) -> Bool {
  every owner, held in spans {
    are_apart(held) and every earlier in 0..owner {
      every bucket in 0..bucket_count {
        not (covers(held, bucket) and covers(spans[earlier], bucket))
      }
    }
  }
}
