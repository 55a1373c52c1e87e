// The changes that a configuration allows to one layer: to its experiments' shares or to its pins.
part of featureflags

// Grows an experiment to `percent` of its layer in all, as `Layer.grow` does. Any other copy of the
// layer still takes those buckets to be free, so grow a layer in one configuration only.
pub fn Config.grow(edit self, layer: Str, experiment: Str, percent: Percent) fails LayerError {
  claim never panics
  claim succeeds
    == (old @layers.get(layer) is some(before) and before.can_grow(experiment, percent))
  claim if fails {
    identical(self, old self)
  } else {
    (old self).layers.get(layer) is some(before)
      and @layers.get(layer) is some(after)
      and after.share(experiment) == percent
      and after.is_grown_from(before, experiment)
  }

  claim @is_same_but_for_layer(old self, layer)

  edit found = @layers.get(layer) else fail :unknown_layer(layer)
  found.grow(experiment, percent)
}

// Rolls an experiment back to `percent` of its layer in all, as `Layer.shrink` does. That only
// takes subjects out of it, but growing it again may take in different ones.
pub fn Config.shrink(edit self, layer: Str, experiment: Str, percent: Percent) fails LayerError {
  claim never panics
  claim succeeds
    == (old @layers.get(layer) is some(before) and before.can_shrink(experiment, percent))
  claim if fails {
    identical(self, old self)
  } else {
    (old self).layers.get(layer) is some(before)
      and @layers.get(layer) is some(after)
      and after.share(experiment) == percent
      and after.is_shrunk_from(before, experiment)
  }

  claim @is_same_but_for_layer(old self, layer)

  edit found = @layers.get(layer) else fail :unknown_layer(layer)
  found.shrink(experiment, percent)
}

// Puts a key in an experiment whatever its bucket, and so out of the layer's other experiments. It
// refuses a key that's pinned to one of those.
pub fn Config.pin(edit self, layer: Str, experiment: Str, key: Str) fails LayerError {
  claim never panics
  claim succeeds == (old @layers.get(layer) is some(before) and before.can_pin(experiment, key))
  claim if fails {
    identical(self, old self)
  } else {
    (old self).layers.get(layer) is some(before)
      and @layers.get(layer) is some(after)
      and after.has_pinned(before, experiment, key)
  }

  claim @is_same_but_for_layer(old self, layer)

  edit found = @layers.get(layer) else fail :unknown_layer(layer)
  found.pin(experiment, key)
}

// Lets a pinned key go by its bucket again.
pub fn Config.unpin(edit self, layer: Str, experiment: Str, key: Str) fails LayerError {
  claim never panics
  claim succeeds == (old @layers.get(layer) is some(before) and before.pinned_to(key) == experiment)
  claim if fails {
    identical(self, old self)
  } else {
    (old self).layers.get(layer) is some(before)
      and @layers.get(layer) is some(after)
      and after.has_unpinned(before, key)
  }

  claim @is_same_but_for_layer(old self, layer)

  edit found = @layers.get(layer) else fail :unknown_layer(layer)
  found.unpin(experiment, key)
}

// The keys that are pinned to an experiment, in the order that they were pinned.
pub fn Config.pinned_keys(self, layer: Str, experiment: Str) -> List<Text> fails LayerError {
  claim never panics
  claim succeeds == (@layers.get(layer) is some(found) and found.experiments.has(experiment))
  claim if succeeds {
    @layers.get(layer) is some(found) and found.lists_pins_of(experiment, result)
  }

  found = @layers.get(layer) else fail :unknown_layer(layer)
  found.pinned_keys(experiment)
}
