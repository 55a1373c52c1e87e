// What the loops of `Layer.from_stand_in` need for their proof.
part of layer

spec fn Layer.has_loaded(self, experiment: Str, saved: SavedLayer) -> Bool {
  saved.experiments.get(experiment) is some(spans)
    and are_apart(spans)
    and every bucket in 0..bucket_count { covers(spans, bucket) == (@owner(bucket) == experiment) }
}

// A bucket that's listed was free and has gone to the experiment, and any other is as it was.
spec fn Layer.took_if(
  self,
  is_listed: Bool,
  bucket: Bucket,
  experiment: Str,
  before: Layer,
) -> Bool {
  if is_listed {
    before.owner(bucket) is none and @owner(bucket) == experiment
  } else {
    @owner(bucket) == before.owner(bucket)
  }
}
