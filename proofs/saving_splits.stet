// What `saved_split_comes_back` needs for its proof.
part of split

// Only one split is saved in any one form.
internal proof fn Split.saved_form_fixes_it<Value: Owned + Copy>(self, saved: SavedSplit<Value>) {
  require @is_saved_as(saved)
  claim if Split<Value>.from_stand_in(saved) is some(loaded) {
    loaded.division.listed() == @division.listed() and identical(loaded.arms, @arms)
  }

  if Split<Value>.from_stand_in(saved) is some(loaded) {
    prove every bucket in 0..bucket_count {
      covers(saved.arms[@division.listed()[bucket]].buckets, bucket)
    }
  }
}
