// The form in which a layer is saved. It lists each experiment's buckets and not its percentage,
// since which buckets it holds depends on the order in which the experiments grew.
part of layer

pub data SavedLayer {
  name: Text,
  salt: Text,
  experiments: Map<Text, List<Span>>,
  // This is left out if it's empty, so that a build from before pins can still read the file. It's
  // a list because the order matters, and other tools reorder an object's keys.
  pins: List<SavedPin>? = none,
}

pub data SavedPin { key: Text, experiment: Text }

pub Layer is StandIn {
  rejection =
    "must list each bucket at most once, and pin a key only once, to an experiment that it has"

  fn stand_in(self) -> SavedLayer {
    claim never panics
    claim terminates
    claim @is_saved_as(result) and lists_no_bucket_twice(result.experiments.values())
    claim has_sound_pins(result)

    nobody: Size = @experiments.size
    division = Division.by_position(@owners, owner => @position_of(owner) else nobody)
    spans = division.spans(@experiments.size)
    spec listed = spans  // The loop below uses `spans` up.
    prove every at, held in listed {
      every bucket in 0..bucket_count {
        covers(held, bucket) == (@owner(bucket) == @experiments.key_at(at))
      }
    }

    var experiments = Map<Text, List<Span>>()
    experiments.reserve(spans.size)
    for at, held in take spans {
      invariant experiments.keys() == @experiments.keys()[..at]
        and experiments.values() == listed[..at]

      experiments[@experiments.key_at(at)] = held
    }

    pins = @pins.map((key, experiment) => SavedPin { key, experiment })
    SavedLayer {
      name: @name,
      salt: @salt,
      experiments,
      pins: if pins.is_empty() { none } else { pins },
    }
  }

  fn from_stand_in(take saved: SavedLayer) -> Layer? {
    claim never panics
    claim terminates
    claim (result is not none)
      == (lists_no_bucket_twice((old saved).experiments.values()) and has_sound_pins(old saved))
    claim if result is some(loaded) { loaded.is_saved_as(old saved) }

    pins = try saved.checked_pins()
    names: List<Frozen<Text>?> = saved.experiments.map((name, _) => Frozen<Text>.of(name))

    // This moves the names and spans out of the saved form, where `keys` and `values` would copy.
    var experiments = Set<Text>(), spans = List<List<Span>>()
    experiments.reserve(names.size)
    for done, (name, held) in take saved.experiments.into_list() {
      invariant experiments.keys() == (old saved).experiments.keys()[..done]
      invariant spans == (old saved).experiments.values()[..done]

      experiments.put(name)
      spans.push(held)
    }

    owners = try owners_from(spans, names, nobody: none)
    Layer { name: saved.name, salt: saved.salt, experiments, owners, pins }
  }
}

// The position of a bucket's owner in `experiments`, or none if the bucket is free.
fn Layer.position_of(self, owner: Frozen<Text>?) -> Size? {
  name = try owner
  @experiments.position(name[..])
}

// Each pinned key's experiment. It's none if a key is pinned twice, or to an unknown experiment.
fn SavedLayer.checked_pins(self) -> Map<Text, Text>? {
  listed = @pins else return Map<Text, Text>()
  if not listed.all(pin => @experiments.has(pin.experiment)) { return none }
  pins = Map.of(listed, pin => (pin.key, pin.experiment))
  if pins.size == listed.size { pins } else { none }
}

// The two have the same name, salt, experiments and pins, and each experiment has the same buckets.
spec fn Layer.is_saved_as(self, saved: SavedLayer) -> Bool {
  @name == saved.name
    and @salt == saved.salt
    and @experiments.keys() == saved.experiments.keys()
    and @has_saved_pins(pins_in(saved))
    and every name, spans in saved.experiments {
      every bucket in 0..bucket_count { covers(spans, bucket) == (@owner(bucket) == name) }
    }
}

spec fn Layer.has_saved_pins(self, pins: [SavedPin]) -> Bool {
  @pins.size == pins.size and every at, pin in pins {
    @pins.key_at(at) == pin.key and @pins.value_at(at) == pin.experiment
  }
}

// No key is pinned twice, or to an experiment that isn't there.
spec fn has_sound_pins(saved: SavedLayer) -> Bool {
  pins = pins_in(saved)
  every at, pin in pins {
    saved.experiments.has(pin.experiment)
      and every earlier in 0..at { pins[earlier].key != pin.key }
  }
}

spec fn pins_in(saved: SavedLayer) -> [SavedPin] {
  if saved.pins is some(pins) { pins } else { [] }
}
