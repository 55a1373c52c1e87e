// A layer's buckets, the experiments that hold them, and the keys that are pinned to those.
part layer_spec, saved_layer, proofs/loading_layers

import ./buckets {
  Bucket, BucketCount, Percent, Span, are_apart, bucket_count, buckets_in, covers,
  lists_no_bucket_twice, percent_of, uncovered_span_is_apart,
}
import ./errors { LayerError }

// Experiments that mustn't share a subject. Each subject has one bucket in a layer, and each bucket
// has at most one owner. A key that's pinned has that one experiment in place of its bucket's
// owner.
pub type Layer {
  pub readonly name: Text,
  pub readonly salt: Text,
  // This includes those that have no buckets yet.
  pub readonly experiments: Set<Text>,
  // The experiment that holds each bucket. Its buckets share one copy of its name.
  owners: List<Frozen<Text>?>,
  // Each pinned key's experiment, in the order that they were pinned.
  pins: Map<Text, Text>,
} where owners.size == bucket_count
  claim every owner in @owners {
    if owner is some(name) { @experiments.has(name) }
  }
  claim every _, experiment in @pins { @experiments.has(experiment) }
  // Another salt would reshuffle the subjects of every experiment.
  claim every method { @name == old @name and @salt == old @salt }

pub Layer is Equal

// The salt decides which bucket each subject has, so give each layer its own.
pub fn Layer.new(name: Str, salt: Str) -> Layer {
  claim result.name == name and result.salt == salt
  claim result.free() == 100 and result.experiments.is_empty() and result.pin_order().is_empty()

  Layer { name, salt, experiments: Set(), owners: List.filled(bucket_count, none), pins: Map() }
}

// The experiment that holds a bucket, or none if it's free.
pub fn Layer.owner(self, bucket: Bucket) -> Str? {
  name = try @owners[bucket]
  name[..]
}

// How much of the layer an experiment holds, or none if the layer has no such experiment.
pub fn Layer.share(self, experiment: Str) -> Percent? {
  claim (result is not none) == @experiments.has(experiment)
  claim if result is some(share) {
    share.units == range_list(0, bucket_count).count(bucket => @owner(bucket) == experiment)
  }

  if @experiments.has(experiment) { percent_of(@held_by(experiment)) } else { none }
}

// How much of the layer no experiment holds.
pub fn Layer.free(self) -> Percent {
  claim result.units == range_list(0, bucket_count).count(bucket => @owner(bucket) is none)

  percent_of(@free_buckets())
}

// Starts an experiment, with `percent` of the layer.
pub fn Layer.add(edit self, experiment: Str, percent: Percent) fails LayerError {
  claim never panics
  claim fails == ((old self).share(experiment) is not none or percent > (old self).free())
  claim if fails { identical(self, old self) } else { @share(experiment) == percent }
  claim @took_only_free_buckets(old self, experiment)
  claim @took_the_lowest_buckets(old self)
  claim @kept_other_experiments(old self, experiment)
  claim @kept_pins(old self)

  if @experiments.has(experiment) { fail :duplicate_experiment(experiment) }
  @check_room(buckets_in(percent))
  @experiments.add(experiment)
  @assign(experiment, buckets_in(percent))
}

// Grows an experiment to `percent` of the layer in all. No bucket that's held changes hands.
pub fn Layer.grow(edit self, experiment: Str, percent: Percent) fails LayerError {
  claim never panics
  claim succeeds == (old self).can_grow(experiment, percent)
  claim if fails { identical(self, old self) } else { @share(experiment) == percent }
  claim @is_grown_from(old self, experiment)
  claim if (old self).share(experiment) == percent { identical(self, old self) }

  current = @share(experiment) else fail :unknown_experiment(experiment)
  if percent < current { fail :would_shrink(current, percent) }
  extra = buckets_in(percent) - buckets_in(current)
  @check_room(extra)
  @assign(experiment, extra)
}

// Shrinks an experiment to `percent` of the layer in all. It keeps its lowest buckets and its pins,
// and its other buckets become free.
pub fn Layer.shrink(edit self, experiment: Str, percent: Percent) fails LayerError {
  claim never panics
  claim succeeds == (old self).can_shrink(experiment, percent)
  claim if fails { identical(self, old self) } else { @share(experiment) == percent }
  claim @is_shrunk_from(old self, experiment)
  claim if (old self).share(experiment) == percent { identical(self, old self) }

  current = @share(experiment) else fail :unknown_experiment(experiment)
  if percent > current { fail :would_grow(current, percent) }
  @release(experiment, buckets_in(current) - buckets_in(percent))
}

// Ends an experiment, and frees its buckets for others. It refuses one that has pinned keys.
pub fn Layer.remove(edit self, experiment: Str) fails LayerError {
  claim never panics
  claim fails == ((old self).share(experiment) is none or (old self).has_pins(experiment))
  claim if fails { identical(self, old self) } else { @share(experiment) is none }
  claim @kept_other_experiments(old self, experiment)
  claim @kept_pins(old self)
  claim every bucket in 0..bucket_count {
    spec before = (old self).owner(bucket)
    if succeeds and before == experiment {
      @owner(bucket) is none
    } else {
      @owner(bucket) == before
    }
  }

  if not @experiments.has(experiment) { fail :unknown_experiment(experiment) }
  if @pins.any((_, pinned_to) => pinned_to == experiment) { fail :has_pins(experiment) }
  for edit owner in @owners {
    if is_held_by(owner, experiment) { owner = none }
  }

  @experiments.retain(name => name != experiment)
}

// The experiment that a key is pinned to, if any.
internal fn Layer.pinned_to(self, key: Str) -> Str? {
  experiment = try @pins.get(key)
  experiment[..]
}

internal fn Layer.pinned_keys(self, experiment: Str) -> List<Text> fails LayerError {
  claim never panics
  claim succeeds == @experiments.has(experiment)
  claim if succeeds { @lists_pins_of(experiment, result) }

  if not @experiments.has(experiment) { fail :unknown_experiment(experiment) }
  @pins.keys().filter(key => @pinned_to(key) == experiment)
}

internal fn Layer.pin(edit self, experiment: Str, key: Str) fails LayerError {
  claim never panics
  claim succeeds == (old self).can_pin(experiment, key)
  claim if fails { identical(self, old self) } else { @has_pinned(old self, experiment, key) }

  if not @experiments.has(experiment) { fail :unknown_experiment(experiment) }
  match @pinned_to(key) {
    none => @pins[key] = experiment
    // The key can't be in both, and it was promised the first until it's unpinned.
    some(current) => if current != experiment { fail :already_pinned(key, current) }
  }
}

internal fn Layer.unpin(edit self, experiment: Str, key: Str) fails LayerError {
  claim never panics
  claim succeeds == ((old self).pinned_to(key) == experiment)
  claim if fails { identical(self, old self) } else { @has_unpinned(old self, key) }

  if not @experiments.has(experiment) { fail :unknown_experiment(experiment) }
  if @pinned_to(key) != experiment { fail :not_pinned(key, experiment) }

  // `swap_remove` would be quicker, but would put the other keys out of order.
  @pins.retain((each, _) => each != key)
}

fn Layer.check_room(self, extra: BucketCount) fails LayerError {
  if extra > @free_buckets() { fail :not_enough_room(percent_of(extra), @free()) }
}

// Gives an experiment the lowest `count` free buckets.
fn Layer.assign(edit self, experiment: Str, count: BucketCount) {
  require @experiments.has(experiment) and count <= @free_buckets()
  claim @held_by(experiment) == (old self).held_by(experiment) + count
  claim @is_grown_from(old self, experiment)
  claim if count == 0 { identical(self, old self) }

  name = Frozen<Text>.of(experiment)
  var left = count
  for bucket in 0..bucket_count {
    invariant @held_by(experiment) + left == (old self).held_by(experiment) + count
    invariant left <= @owners[bucket..].count(owner => owner is none)
    invariant left == 0 or every lower in 0..bucket { @owners[lower] is not none }
    invariant @took_the_lowest_buckets(old self)

    if left > 0 and @owners[bucket] is none {
      @owners[bucket] = name
      left -= 1
    }
  }
}

// Frees the highest `count` of an experiment's buckets.
fn Layer.release(edit self, experiment: Str, count: BucketCount) {
  require count <= @held_by(experiment)
  claim @held_by(experiment) == (old self).held_by(experiment) - count
  claim @is_shrunk_from(old self, experiment)
  claim if count == 0 { identical(self, old self) }

  var left = count
  for bucket in reverse 0..bucket_count {
    invariant @held_by(experiment) - left == (old self).held_by(experiment) - count
    invariant left <= @owners[..bucket].count(owner => is_held_by(owner, experiment))
    invariant left == 0 or every higher in bucket..bucket_count { @owner(higher) != experiment }
    invariant @is_shrunk_from(old self, experiment)

    if left > 0 and is_held_by(@owners[bucket], experiment) {
      @owners[bucket] = none
      left -= 1
    }
  }
}

fn Layer.held_by(self, experiment: Str) -> BucketCount {
  @owners.count(owner => is_held_by(owner, experiment))
}

fn Layer.free_buckets(self) -> BucketCount { @owners.count(owner => owner is none) }

fn is_held_by(owner: Frozen<Text>?, experiment: Str) -> Bool {
  owner is some(name) and name[..] == experiment
}
