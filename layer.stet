// A layer's buckets, and the experiments that hold them.
part saved_layer

import ./buckets { Bucket, BucketCount, Percent, bucket_count, buckets_in, percent_of }
import ./errors { LayerError }

// Experiments that mustn't share a subject. Each subject has one bucket in a layer, and each bucket
// has at most one owner.
pub type Layer {
  pub readonly name: Text,
  pub readonly salt: Text,
  // This includes those that have no buckets yet.
  pub readonly experiments: Set<Text>,
  // The experiment that holds each bucket. Its buckets share one copy of its name.
  owners: List<Frozen<Text>?>,
} where owners.size == bucket_count

pub Layer is Equal

// The salt decides which bucket each subject has, so give each layer its own.
pub fn Layer.new(name: Str, salt: Str) -> Layer {
  Layer { name, salt, experiments: Set(), owners: List.filled(bucket_count, none) }
}

// The experiment that holds a bucket, or none if it's free.
pub fn Layer.owner(self, bucket: Bucket) -> Str? {
  name = try @owners[bucket]
  name[..]
}

// How much of the layer an experiment holds, or none if the layer has no such experiment.
pub fn Layer.share(self, experiment: Str) -> Percent? {
  if @experiments.has(experiment) { percent_of(@held_by(experiment)) } else { none }
}

// How much of the layer no experiment holds.
pub fn Layer.free(self) -> Percent { percent_of(@free_buckets()) }

// Starts an experiment, with `percent` of the layer.
pub fn Layer.add(edit self, experiment: Str, percent: Percent) fails LayerError {
  if @experiments.has(experiment) { fail :duplicate_experiment(experiment) }
  @check_room(buckets_in(percent))
  @experiments.add(experiment)
  @assign(experiment, buckets_in(percent))
}

// Grows an experiment to `percent` of the layer in all. No bucket that's held changes hands.
pub fn Layer.grow(edit self, experiment: Str, percent: Percent) fails LayerError {
  current = @share(experiment) else fail :unknown_experiment(experiment)
  if percent < current { fail :would_shrink(current, percent) }
  extra = buckets_in(percent) - buckets_in(current)
  @check_room(extra)
  @assign(experiment, extra)
}

// Ends an experiment, and frees its buckets for others.
pub fn Layer.remove(edit self, experiment: Str) fails LayerError {
  if not @experiments.has(experiment) { fail :unknown_experiment(experiment) }
  for edit owner in @owners {
    if is_held_by(owner, experiment) { owner = none }
  }

  @experiments.retain(name => name != experiment)
}

fn Layer.check_room(self, extra: BucketCount) fails LayerError {
  if extra > @free_buckets() { fail :not_enough_room(percent_of(extra), @free()) }
}

// Gives an experiment the lowest `count` free buckets.
fn Layer.assign(edit self, experiment: Str, count: BucketCount) {
  name = Frozen<Text>.of(experiment)
  var left = count
  for edit owner in @owners {
    if left > 0 and owner is none {
      owner = name
      left -= 1
    }
  }
}

fn Layer.held_by(self, experiment: Str) -> BucketCount {
  @owners.count(owner => is_held_by(owner, experiment))
}

fn Layer.free_buckets(self) -> BucketCount { @owners.count(owner => owner is none) }

fn is_held_by(owner: Frozen<Text>?, experiment: Str) -> Bool {
  owner is some(name) and name[..] == experiment
}
