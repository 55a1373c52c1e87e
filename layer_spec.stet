// The terms that Layer's claims are written in. Only claims use these definitions.
part of layer

pub spec fn Layer.can_grow(self, experiment: Str, percent: Percent) -> Bool {
  @share(experiment) is some(current) and current <= percent <= current + @free()
}

// Every subject still has its bucket, and the only buckets that changed hands were free ones that
// went to this experiment.
pub spec fn Layer.took_only_free_buckets(self, before: Layer, experiment: Str) -> Bool {
  @name == before.name and @salt == before.salt and every bucket in 0..bucket_count {
    @owner(bucket) == before.owner(bucket)
      or (before.owner(bucket) is none and @owner(bucket) == experiment)
  }
}

// No free bucket was passed over for a higher one.
pub spec fn Layer.took_the_lowest_buckets(self, before: Layer) -> Bool {
  every taken in 0..bucket_count {
    @owner(taken) == before.owner(taken) or every lower in 0..taken { @owner(lower) is not none }
  }
}

// Nothing is different, except that some of the lowest free buckets are now this experiment's.
internal spec fn Layer.is_grown_from(self, before: Layer, experiment: Str) -> Bool {
  @took_only_free_buckets(before, experiment)
    and @took_the_lowest_buckets(before)
    and identical(@experiments, before.experiments)
    and @kept_pins(before)
}

pub spec fn Layer.can_shrink(self, experiment: Str, percent: Percent) -> Bool {
  @share(experiment) is some(current) and percent <= current
}

// Nothing is different, except that some of this experiment's buckets are now free. Each of those
// is above all that it kept.
pub spec fn Layer.is_shrunk_from(self, before: Layer, experiment: Str) -> Bool {
  @name == before.name
    and @salt == before.salt
    and identical(@experiments, before.experiments)
    and @kept_pins(before)
    and every bucket in 0..bucket_count {
      @owner(bucket) == before.owner(bucket)
        or (before.owner(bucket) == experiment
          and @owner(bucket) is none
          and every higher in bucket..bucket_count { @owner(higher) != experiment })
    }
}

// No experiment but this one has come or gone, even one that has no buckets.
pub spec fn Layer.kept_other_experiments(self, before: Layer, experiment: Str) -> Bool {
  every other: Text {
    other == experiment or @experiments.has(other) == before.experiments.has(other)
  }
}

pub spec fn Layer.has_pins(self, experiment: Str) -> Bool {
  any _, pinned_to in @pins { pinned_to == experiment }
}

// Every key that's pinned in the layer, from the earliest pin to the latest.
pub spec fn Layer.pin_order(self) -> [Text] { @pins.keys() }

pub spec fn Layer.kept_pins(self, before: Layer) -> Bool { identical(@pins, before.pins) }

// These are just the keys that are pinned to the experiment, in order.
pub spec fn Layer.lists_pins_of(self, experiment: Str, keys: [Text]) -> Bool {
  keys == @pin_order().filter(key => @pinned_to(key) == experiment)
    and every key: Text { keys.has(key) == (@pinned_to(key) == experiment) }
}

pub spec fn Layer.can_pin(self, experiment: Str, key: Str) -> Bool {
  @experiments.has(experiment) and (@pinned_to(key) is none or @pinned_to(key) == experiment)
}

// The key is pinned, and is the latest. If it was pinned already, nothing has changed.
pub spec fn Layer.has_pinned(self, before: Layer, experiment: Str, key: Str) -> Bool {
  @pinned_to(key) == experiment
    and @is_same_but_for_pin(before, key)
    and if before.pinned_to(key) is none {
      @pin_order() == before.pin_order() + [key]
    } else {
      identical(self, before)
    }
}

pub spec fn Layer.has_unpinned(self, before: Layer, key: Str) -> Bool {
  @pinned_to(key) is none
    and @is_same_but_for_pin(before, key)
    and @pin_order() == before.pin_order().filter(each => each != key)
}

// The name, the salt, the experiments and their buckets are the same, as is every other key's pin.
pub spec fn Layer.is_same_but_for_pin(self, before: Layer, key: Str) -> Bool {
  @name == before.name
    and @salt == before.salt
    and identical(@experiments, before.experiments)
    and identical(@owners, before.owners)
    and every other: Text { other == key or @pinned_to(other) == before.pinned_to(other) }
}
