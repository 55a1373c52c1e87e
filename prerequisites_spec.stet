// The terms that claims about prerequisites are written in. Only claims use these definitions.
part of prerequisites

// Every prerequisite is there, and comes before the flag that needs it. So there's no circle.
internal spec fn is_in_dependency_order<Value: Owned, Condition: Owned>(
  flags: Map<Text, Flag<Value, Condition>>,
) -> Bool {
  every at in 0..flags.size {
    every each in flags.value_at(at).prerequisites {
      flags.position(each.flag) is some(needed) and needed < at
    }
  }
}

// The position that follows `at` in a circle of this size.
internal spec fn next_around(at: Int, size: Int) -> Int {
  if at + 1 < size { at + 1 } else { 0 }
}

spec fn each_needs_the_next<Value: Owned, Condition: Owned>(
  circle: [Text],
  flags: Map<Text, Flag<Value, Condition>>,
) -> Bool {
  circle.size > 0 and every at, name in circle {
    flags.get(name) is some(flag) and flag.needs(circle[next_around(at, circle.size)])
  }
}

// The error names a prerequisite that really is missing, or flags that really form a circle.
spec fn is_prerequisite_fault_in<Value: Owned, Condition: Owned>(
  problem: ConfigError,
  flags: Map<Text, Flag<Value, Condition>>,
) -> Bool {
  match problem {
    :missing_prerequisite(name, needed) =>
      flags.get(name) is some(flag) and flag.needs(needed) and not flags.has(needed)
    :circular_prerequisites(names) => each_needs_the_next(names, flags)
    else => false
  }
}

// These are the positions of all the flags that `flag` depends on, and of no others.
internal spec fn is_upstream_of<Value: Owned, Condition: Owned>(
  flag: Flag<Value, Condition>,
  positions: [Int],
  flags: Map<Text, Flag<Value, Condition>>,
) -> Bool {
  has_only_needs_of(flag, positions, flags)
    and has_prerequisites_of(flag, positions, flags)
    and every at in positions { has_prerequisites_of(flags.value_at(at), positions, flags) }
}

// Each of these comes before the flag, and is needed by it or by another of them.
spec fn has_only_needs_of<Value: Owned, Condition: Owned>(
  flag: Flag<Value, Condition>,
  positions: [Int],
  flags: Map<Text, Flag<Value, Condition>>,
) -> Bool {
  own = flags.position(flag.name) else return false
  are_earlier = every at in positions { 0 <= at < own }
  are_earlier and every at in positions {
    flag.needs(flags.key_at(at))
      or any other in positions { flags.value_at(other).needs(flags.key_at(at)) }
  }
}

spec fn has_prerequisites_of<Value: Owned, Condition: Owned>(
  flag: Flag<Value, Condition>,
  positions: [Int],
  flags: Map<Text, Flag<Value, Condition>>,
) -> Bool {
  every each in flag.prerequisites { flags.position(each.flag) is some(at) and positions.has(at) }
}
