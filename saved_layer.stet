// The form in which a layer is saved. It lists each experiment's buckets and not its percentage,
// since which buckets it holds depends on the order in which the experiments grew.
//
// saved_division.stet does much the same for a split, and the two have to stay apart. Importers
// record this code, so even sharing one line of it stops their builds (AGENTS.md).
part of layer

pub data SavedLayer {
  name: Text,
  salt: Text,
  experiments: Map<Text, List<Span>>,
  // This is left out if it's empty, so that a build from before pins can still read the file. It's
  // a list because the order matters, and other tools reorder an object's keys.
  pins: List<SavedPin>? = none,
}

pub data SavedPin { key: Text, experiment: Text }

pub Layer is StandIn {
  rejection =
    "must list each bucket at most once, and pin a key only once, to an experiment that it has"

  fn stand_in(self) -> SavedLayer {
    claim never panics
    claim terminates
    claim @is_saved_as(result) and lists_no_bucket_twice(result.experiments.values())
    claim has_sound_pins(result)

    var experiments = Map<Text, List<Span>>()
    for name in @experiments { experiments[name] = [] }
    for bucket in 0..bucket_count {
      invariant experiments.keys() == @experiments.keys()
      invariant every _, listed in experiments {
        every span in listed { span.last < bucket }
      }

      invariant every _, listed in experiments { are_apart(listed) }
      invariant every name, listed in experiments {
        every done in 0..bucket { covers(listed, done) == (@owner(done) == name) }
      }

      edit spans = experiments[@owner(bucket) else continue]
      if edit spans.last() is some(span) and span.last == bucket - 1 {
        span.last = bucket
      } else {
        spans.push(Span { first: bucket, last: bucket })
      }
    }

    pins = @pins.map((key, experiment) => SavedPin { key, experiment })
    SavedLayer {
      name: @name,
      salt: @salt,
      experiments,
      pins: if pins.is_empty() { none } else { pins },
    }
  }

  fn from_stand_in(take saved: SavedLayer) -> Layer? {
    claim never panics
    claim terminates
    claim (result is not none)
      == (lists_no_bucket_twice((old saved).experiments.values()) and has_sound_pins(old saved))
    claim if result is some(loaded) { loaded.is_saved_as(old saved) }

    var layer = Layer.new(saved.name, saved.salt)
    for experiment, spans in saved.experiments {
      invariant layer.experiments.keys()
        == saved.experiments.keys()[..saved.experiments.size - _rest.size()]
      invariant every done in layer.experiments { layer.has_loaded(done, saved) }

      spec loaded = layer
      layer.experiments.add(experiment)
      name = Frozen<Text>.of(experiment)
      for at, span in spans {
        invariant are_apart(spans[..at])
        invariant every each in 0..bucket_count {
          layer.took_if(covers(spans[..at], each), each, experiment, loaded)
        }

        for bucket in span.first..=span.last {
          invariant every each in 0..bucket_count {
            layer.took_if(
              covers(spans[..at], each) or span.first <= each < bucket,
              each,
              experiment,
              loaded,
            )
          }

          invariant every each in span.first..bucket { not covers(spans[..at], each) }

          prove if covers(spans[..at], bucket) { not are_apart(spans) }
          prove covers(spans, bucket)
          prove if loaded.owner(bucket) is some(other) {
            other != experiment
              and saved.experiments.get(other) is some(others)
              and covers(others, bucket)
          }

          if layer.owners[bucket] is not none { return none }
          layer.owners[bucket] = name
        }

        proof uncovered_span_is_apart(spans, at)
      }
    }

    pins = saved.pins else return layer
    if not pins.all(pin => layer.experiments.has(pin.experiment)) { return none }
    layer.pins = Map.of(pins, pin => (pin.key, pin.experiment))
    if layer.pins.size == pins.size { layer } else { none }
  }
}

// The two have the same name, salt, experiments and pins, and each experiment has the same buckets.
spec fn Layer.is_saved_as(self, saved: SavedLayer) -> Bool {
  @name == saved.name
    and @salt == saved.salt
    and @experiments.keys() == saved.experiments.keys()
    and @has_saved_pins(pins_in(saved))
    and every name, spans in saved.experiments {
      every bucket in 0..bucket_count { covers(spans, bucket) == (@owner(bucket) == name) }
    }
}

spec fn Layer.has_saved_pins(self, pins: [SavedPin]) -> Bool {
  @pins.size == pins.size and every at, pin in pins {
    @pins.key_at(at) == pin.key and @pins.value_at(at) == pin.experiment
  }
}

// No key is pinned twice, or to an experiment that isn't there.
spec fn has_sound_pins(saved: SavedLayer) -> Bool {
  pins = pins_in(saved)
  every at, pin in pins {
    saved.experiments.has(pin.experiment)
      and every earlier in 0..at { pins[earlier].key != pin.key }
  }
}

spec fn pins_in(saved: SavedLayer) -> [SavedPin] {
  if saved.pins is some(pins) { pins } else { [] }
}
