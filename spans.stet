// How a layer's or a split's buckets are saved: as a list of spans for each experiment or arm.
// `Division.spans` writes those lists, and `owners_from` reads them.
part of division

// The buckets that each owner holds, from the lowest up. The position after the last owner's stands
// for nobody, so its buckets, such as a layer's free ones, aren't listed.
internal fn Division.spans(self, owner_count: Size) -> List<List<Span>> {
  proved require every bucket in 0..bucket_count { @owner(bucket) <= owner_count }
  claim never panics
  claim terminates
  claim result.size == owner_count and are_spans_of(result, @listed())
  claim lists_no_bucket_twice(result)

  var spans = List.filled(owner_count, List<Span>())
  for at, run in @runs {
    invariant every held in spans {
      are_apart(held) and every span in held { span.last < start_of(@runs, at) }
    }

    invariant every owner, held in spans {
      every bucket in 0..start_of(@runs, at) { covers(held, bucket) == (@owner(bucket) == owner) }
    }

    first = if at == 0 { 0 } else { @runs[at - 1].last + 1 }
    if run.owner < owner_count { spans[run.owner].push(Span { first, last: run.last }) }
  }

  spans
}

// Each bucket's owner, where `spans[at]` lists the buckets of `listed[at]` in any order, and the
// rest go to `nobody`. It's none if a bucket is listed twice.
//
// This is generic and inline so that it fills a layer's own table as quickly as the layer could.
internal inline fn owners_from<Owner: Owned + Copy + Equal>(
  spans: [List<Span>],
  listed: [Owner],
  nobody: Owner,
) -> List<Owner>? {
  proved require listed.size == spans.size and are_distinct_owners(listed, nobody)
  claim never panics
  claim terminates
  claim (result is not none) == lists_no_bucket_twice(spans)
  claim if result is some(owners) { are_read_from(owners, spans, listed, nobody, spans.size) }

  var owners = List.filled(bucket_count, nobody)
  for done, held in spans {
    invariant are_read_from(owners, spans, listed, nobody, done)

    if not give_spans(edit owners, held, listed[done], nobody) { return none }
  }

  owners
}

// Gives an owner the buckets in its spans. It stops, and returns false, at one that's already held.
fn give_spans<Owner: Owned + Copy + Equal>(
  edit owners: List<Owner>,
  held: [Span],
  owner: Owner,
  nobody: Owner,
) -> Bool {
  proved require owners.size == bucket_count and owner != nobody
  claim never panics
  claim terminates
  claim result == (are_apart(held) and are_nobodys(held, old owners, nobody))
  claim if result { are_given(owners, old owners, held, owner) }

  for at, span in held {
    // A span that overlapped an earlier one would have been refused at a bucket that they share.
    invariant are_apart(held[..at]) and are_nobodys(held[..at], old owners, nobody)

    if not give_buckets(edit owners[span.first..=span.last], owner, nobody) { return false }
    proof uncovered_span_is_apart(held, at)
  }

  true
}

// The same for the buckets of one span.
fn give_buckets<Owner: Owned + Copy + Equal>(
  edit owners: [Owner],
  owner: Owner,
  nobody: Owner,
) -> Bool {
  claim result == every each in old owners { each == nobody }
  claim if result {
    every each in owners { each == owner }
  }

  for edit each in owners {
    if nobody != each { return false }
    each = owner
  }

  true
}
