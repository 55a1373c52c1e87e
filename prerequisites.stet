// The graph that prerequisites form. Nothing here recurses, so a chain of them can be any length.
import graph { Graph }
import ./errors { ConfigError }
import ./flag { Flag }

// Every prerequisite is there, and comes before the flag that needs it. So there's no circle.
internal spec fn is_in_dependency_order<Value: Owned, Condition: Owned>(
  flags: Map<Text, Flag<Value, Condition>>,
) -> Bool {
  every at in 0..flags.size {
    every each in flags.value_at(at).prerequisites {
      flags.position(each.flag) is some(needed) and needed < at
    }
  }
}

// The position that follows `at` in a circle of this size.
internal spec fn next_around(at: Int, size: Int) -> Int {
  if at + 1 < size { at + 1 } else { 0 }
}

spec fn each_needs_the_next<Value: Owned, Condition: Owned>(
  circle: [Text],
  flags: Map<Text, Flag<Value, Condition>>,
) -> Bool {
  circle.size > 0 and every at, name in circle {
    flags.get(name) is some(flag) and flag.needs(circle[next_around(at, circle.size)])
  }
}

// The error names a prerequisite that really is missing, or flags that really form a circle.
spec fn is_fault_in<Value: Owned, Condition: Owned>(
  problem: ConfigError,
  flags: Map<Text, Flag<Value, Condition>>,
) -> Bool {
  match problem {
    :missing_prerequisite(name, needed) =>
      flags.get(name) is some(flag) and flag.needs(needed) and not flags.has(needed)
    :circular_prerequisites(names) => each_needs_the_next(names, flags)
    else => false
  }
}

// Returns the same flags, with each after its prerequisites.
internal fn in_dependency_order<Value: Owned + Copy, Condition: Owned + Copy>(
  flags: Map<Text, Flag<Value, Condition>>,
) -> Map<Text, Flag<Value, Condition>> fails ConfigError {
  claim if succeeds { is_in_dependency_order(result) }
  claim if succeeds {
    every name, flag in flags { result.get(name) is some(kept) and identical(kept, flag) }
  }

  claim if succeeds {
    every name, kept in result { flags.get(name) is some(flag) and identical(kept, flag) }
  }

  claim if fails problem { is_fault_in(problem, flags) }

  order = sorted_positions(flags)
  var ordered = Map<Text, Flag<Value, Condition>>()
  for done, node in order {
    invariant every at in 0..done { ordered.has(flags.key_at(order[at])) }
    invariant every name, kept in ordered {
      flags.get(name) is some(flag) and identical(kept, flag)
    }

    // A flag's prerequisites are earlier in `order`, so they're already here when it's added.
    invariant is_in_dependency_order(ordered)

    ordered[flags.key_at(node)] = flags.value_at(node)
  }

  ordered
}

// The position of every flag, each after those of its prerequisites.
fn sorted_positions<Value: Owned, Condition: Owned>(
  flags: Map<Text, Flag<Value, Condition>>,
) -> List<u32> fails ConfigError {
  claim if succeeds {
    every node in result { node < flags.size }
  }

  claim if succeeds {
    every at in 0..flags.size { result.has(u32(at)) }
  }

  claim if succeeds {
    every done, node in result {
      every each in flags.value_at(node).prerequisites {
        any at in 0..done { flags.position(each.flag) == Int(result[at]) }
      }
    }
  }

  claim if fails problem { is_fault_in(problem, flags) }

  needs =
    Graph.from_edges(flags.size, edges_of(flags)) else panic("over 2^30 flags or prerequisites")
  needs.reverse_toposort() catch cycle {
    // The graph package doesn't claim that its cycle is a real one, so that's checked here.
    names = cycle.nodes.map(node => copy flags.key_at(node))
    if not is_circle(names, flags) { panic("a cycle that the graph package finds is a real one") }
    fail :circular_prerequisites(names)
  }
}

fn is_circle<Value: Owned, Condition: Owned>(
  names: [Text],
  flags: Map<Text, Flag<Value, Condition>>,
) -> Bool {
  claim result == each_needs_the_next(names, flags)

  for at, name in names {
    flag = flags.get(name) else return false
    next = names.get(at + 1) else names[0]
    if not flag.prerequisites.any(each => each.flag == next) { return false }
  }

  not names.is_empty()
}

// An edge from each flag's position to that of each of its prerequisites.
fn edges_of<Value: Owned, Condition: Owned>(
  flags: Map<Text, Flag<Value, Condition>>,
) -> List<(Int, Int)> fails ConfigError {
  claim if succeeds {
    every at in 0..flags.size {
      every each in flags.value_at(at).prerequisites {
        flags.position(each.flag) is some(needed) and result.has((at, needed))
      }
    }
  }

  claim if fails problem { is_fault_in(problem, flags) }

  var edges = List<(Int, Int)>()
  for position in 0..flags.size {
    for prerequisite in flags.value_at(position).prerequisites {
      needed = flags.position(prerequisite.flag)
        else fail :missing_prerequisite(flags.key_at(position), prerequisite.flag)
      edges.push((position, needed))
    }
  }

  edges
}

// The positions of the flags that `flag` depends on, directly or not, from the lowest up. Each is
// listed once, however many paths lead to it.
internal fn upstream_of<Value: Owned, Condition: Owned>(
  flag: Flag<Value, Condition>,
  flags: Map<Text, Flag<Value, Condition>>,
) -> List<Int> {
  claim every i in 0..result.size {
    every j in 0..i { result[j] < result[i] }
  }

  if flag.prerequisites.is_empty() { return [] }

  var positions =
    graph.reachable(needed_by(flag, flags), at => needed_by(flags.value_at(at), flags)).keys()
  positions.sort()
  positions
}

fn needed_by<Value: Owned, Condition: Owned>(
  flag: Flag<Value, Condition>,
  flags: Map<Text, Flag<Value, Condition>>,
) -> List<Int> {
  flag.prerequisites.map(each => {
    flags.position(each.flag) else panic("a configuration has every prerequisite")
  })
}
