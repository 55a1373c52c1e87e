// The form in which a layer is saved. It lists each experiment's buckets and not its percentage,
// since which buckets it holds depends on the order in which the experiments grew.
part of layer

pub data SavedLayer { name: Text, salt: Text, experiments: Map<Text, List<Span>> }

// The buckets from `first` to `last`, including both.
pub data Span { first: Bucket, last: Bucket } where first <= last

pub Layer is StandIn {
  rejection = "must list each bucket at most once"

  fn stand_in(self) -> SavedLayer {
    var experiments = Map<Text, List<Span>>()
    for name in @experiments { experiments[name] = [] }
    for bucket in 0..bucket_count {
      edit spans = experiments[@owner(bucket) else continue]
      if edit spans.last() is some(span) and span.last == bucket - 1 {
        span.last = bucket
      } else {
        spans.push(Span { first: bucket, last: bucket })
      }
    }

    SavedLayer { name: @name, salt: @salt, experiments }
  }

  fn from_stand_in(take saved: SavedLayer) -> Layer? {
    var layer = Layer.new(saved.name, saved.salt)
    for experiment, spans in saved.experiments {
      layer.experiments.add(experiment)
      name = Frozen<Text>.of(experiment)
      for span in spans {
        for bucket in span.first..=span.last {
          if layer.owners[bucket] is not none { return none }
          layer.owners[bucket] = name
        }
      }
    }

    layer
  }
}
