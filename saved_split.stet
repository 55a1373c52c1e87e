// The form in which a split is saved. It lists each arm's buckets and not its share, since which
// buckets it holds depends on how the split has been reweighed.
part of split

pub data SavedSplit<Value: Owned> { salt: Text, arms: List<SavedArm<Value>> }
pub data SavedArm<Value: Owned> { name: Text, value: Value, buckets: List<Span> }

pub Split<Value: Owned + Copy> is StandIn {
  rejection = "must list each bucket exactly once, and no arm twice"

  fn stand_in(self) -> SavedSplit<Value> {
    spans = @division.spans(@arms.size)
    arms = List.filled_by(@arms.size, at => {
      SavedArm { name: @arms[at].name, value: @arms[at].value, buckets: spans[at] }
    })

    SavedSplit { salt: @salt, arms }
  }

  fn from_stand_in(take saved: SavedSplit<Value>) -> Split<Value>? {
    owners = try owners_from(saved.arms.map(arm => arm.buckets))
    counts = tally(owners, saved.arms.size)
    arms = List.filled_by(saved.arms.size, at => {
      Arm { name: saved.arms[at].name, value: saved.arms[at].value, share: percent_of(counts[at]) }
    })

    if repeated_name(arms) is not none { return none }
    Split { salt: saved.salt, arms, division: Division.of(owners) }
  }
}
