// How a split's buckets are saved: as a list of spans for each arm.
//
// saved_layer.stet does much the same for a layer, and the two have to stay apart. Importers record
// this code, so even sharing one line of it stops their builds (AGENTS.md).
part of division

// The buckets that each arm holds, from the lowest up.
internal fn Division.spans(self, arm_count: Size) -> List<List<Span>> {
  proved require every bucket in 0..bucket_count { @owner(bucket) < arm_count }
  claim never panics
  claim terminates
  claim result.size == arm_count and are_spans_of(result, @listed())
  claim lists_each_bucket_once(result)

  var spans = List.filled(arm_count, List<Span>())
  for at, run in @runs {
    invariant spans.size == arm_count
    invariant every held in spans {
      are_apart(held) and every span in held { span.last < start_of(@runs, at) }
    }

    invariant every arm, held in spans {
      every bucket in 0..start_of(@runs, at) { covers(held, bucket) == (@owner(bucket) == arm) }
    }

    first = if at == 0 { 0 } else { @runs[at - 1].last + 1 }
    prove @owner(run.last) == run.arm
    spans[run.arm].push(Span { first, last: run.last })
  }

  prove every bucket in 0..bucket_count { covers(spans[@owner(bucket)], bucket) }
  spans
}

// Each bucket's owner, given each arm's buckets. It's none if a bucket is left out or listed twice.
internal fn owners_from(spans: [List<Span>]) -> List<Size>? {
  claim never panics
  claim terminates
  claim (result is not none) == lists_each_bucket_once(spans)
  claim if result is some(owners) { are_spans_of(spans, owners) }

  var owners = List<Size>.filled(bucket_count, 0), is_listed = List.filled(bucket_count, false)
  for arm, held in spans {
    invariant every each in 0..bucket_count {
      if is_listed[each] { owners[each] < arm }
    }

    invariant every done in 0..arm {
      every each in 0..bucket_count {
        covers(spans[done], each) == (is_listed[each] and owners[each] == done)
      }
    }

    spec owners_before = owners
    spec listed_before = is_listed
    for at, span in held {
      // A span that overlapped an earlier one would have been refused at a bucket that they share.
      invariant are_apart(held[..at])

      for bucket in span.first..=span.last {
        invariant every each in 0..bucket_count {
          if covers(held[..at], each) or span.first <= each < bucket {
            not listed_before[each] and is_listed[each] and owners[each] == arm
          } else {
            is_listed[each] == listed_before[each] and owners[each] == owners_before[each]
          }
        }

        invariant every each in span.first..bucket { not covers(held[..at], each) }

        prove if listed_before[bucket] {
          owners_before[bucket] < arm and covers(spans[owners_before[bucket]], bucket)
        }

        if is_listed[bucket] { return none }
        is_listed[bucket] = true
        owners[bucket] = arm
      }

      proof uncovered_span_is_apart(held, at)
    }
  }

  prove every bucket in 0..bucket_count {
    if is_listed[bucket] { covers(spans[owners[bucket]], bucket) }
  }

  if is_listed.has(false) { none } else { owners }
}
