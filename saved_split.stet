// The form in which a split is saved. It lists each arm's buckets and not its share, since which
// buckets it holds depends on how the split has been reweighed.
part of split

pub data SavedSplit<Value: Owned> { salt: Text, arms: List<SavedArm<Value>> }
pub data SavedArm<Value: Owned> { name: Text, value: Value, buckets: List<Span> }

pub Split<Value: Owned + Copy> is StandIn {
  rejection = "must list each bucket exactly once, and no arm twice"

  fn stand_in(self) -> SavedSplit<Value> {
    claim never panics
    claim @is_saved_as(result) and lists_each_bucket_and_arm_once(result)

    spans = @division.spans(@arms.size)
    arms = List.filled_by(@arms.size, at => {
      SavedArm { name: @arms[at].name, value: @arms[at].value, buckets: spans[at] }
    })

    SavedSplit { salt: @salt, arms }
  }

  fn from_stand_in(take saved: SavedSplit<Value>) -> Split<Value>? {
    claim never panics
    claim (result is not none) == lists_each_bucket_and_arm_once(old saved)
    claim if result is some(loaded) { loaded.is_saved_as(old saved) }

    owners = try owners_from(saved.arms.map(arm => arm.buckets))
    counts = tally(owners, saved.arms.size)
    arms = List.filled_by(saved.arms.size, at => {
      Arm { name: saved.arms[at].name, value: saved.arms[at].value, share: percent_of(counts[at]) }
    })

    if repeated_name(arms) is not none { return none }
    Split { salt: saved.salt, arms, division: Division.of(owners) }
  }
}

// The two have the same salt and arms, and each arm has the same buckets.
spec fn Split.is_saved_as(self, saved: SavedSplit<Value>) -> Bool {
  @salt == saved.salt
    and @arms.size == saved.arms.size
    and are_spans_of(saved.arms.map(arm => arm.buckets), @division.listed())
    and every at, arm in saved.arms {
      @arms[at].name == arm.name and identical(@arms[at].value, arm.value)
    }
}

spec fn lists_each_bucket_and_arm_once<Value: Owned>(saved: SavedSplit<Value>) -> Bool {
  lists_each_bucket_once(saved.arms.map(arm => arm.buckets)) and every at, arm in saved.arms {
    every earlier in 0..at { saved.arms[earlier].name != arm.name }
  }
}
