// What `Layer.from_stand_in` and `owners_from` both need for their proofs.
part of buckets

internal proof fn uncovered_span_is_apart(spans: [Span], at: Int) {
  require 0 <= at < spans.size and are_apart(spans[..at])
  require every bucket in spans[at].first..=spans[at].last { not covers(spans[..at], bucket) }
  claim are_apart(spans[..at + 1])

  prove every earlier in 0..at {
    spans[earlier].last < spans[at].first
      or covers(spans[..at], max(spans[earlier].first, spans[at].first))
  }
}
