// The graph that prerequisites form. Nothing here recurses, so a chain of them can be any length.
import graph { Graph }
import ./errors { ConfigError }
import ./flag { Flag }

// Every prerequisite is there, and comes before the flag that needs it. So there's no circle.
internal spec fn is_in_dependency_order<Value: Owned, Condition: Owned>(
  flags: Map<Text, Flag<Value, Condition>>,
) -> Bool {
  every at in 0..flags.size {
    every each in flags.value_at(at).prerequisites {
      flags.position(each.flag) is some(needed) and needed < at
    }
  }
}

// Returns the same flags, with each after its prerequisites.
internal fn in_dependency_order<Value: Owned + Copy, Condition: Owned + Copy>(
  flags: Map<Text, Flag<Value, Condition>>,
) -> Map<Text, Flag<Value, Condition>> fails ConfigError {
  claim if succeeds { is_in_dependency_order(result) }
  claim if succeeds {
    every name, flag in flags { result.get(name) is some(kept) and identical(kept, flag) }
  }

  claim if succeeds {
    every name, kept in result { flags.get(name) is some(flag) and identical(kept, flag) }
  }

  order = sorted_positions(flags)
  var ordered = Map<Text, Flag<Value, Condition>>()
  for done, node in order {
    invariant every at in 0..done { ordered.has(flags.key_at(order[at])) }
    invariant every name, kept in ordered {
      flags.get(name) is some(flag) and identical(kept, flag)
    }

    // A flag's prerequisites are earlier in `order`, so they're already here when it's added.
    invariant is_in_dependency_order(ordered)

    ordered[flags.key_at(node)] = flags.value_at(node)
  }

  ordered
}

// The position of every flag, each after those of its prerequisites.
fn sorted_positions<Value: Owned, Condition: Owned>(
  flags: Map<Text, Flag<Value, Condition>>,
) -> List<u32> fails ConfigError {
  claim if succeeds {
    every node in result { node < flags.size }
  }

  claim if succeeds {
    every at in 0..flags.size { result.has(u32(at)) }
  }

  claim if succeeds {
    every done, node in result {
      every each in flags.value_at(node).prerequisites {
        any at in 0..done { flags.position(each.flag) == Int(result[at]) }
      }
    }
  }

  needs =
    Graph.from_edges(flags.size, edges_of(flags)) else panic("over 2^30 flags or prerequisites")
  needs.reverse_toposort() catch cycle {
    fail :circular_prerequisites(cycle.nodes.map(node => copy flags.key_at(node)))
  }
}

// An edge from each flag's position to that of each of its prerequisites.
fn edges_of<Value: Owned, Condition: Owned>(
  flags: Map<Text, Flag<Value, Condition>>,
) -> List<(Int, Int)> fails ConfigError {
  claim if succeeds {
    every at in 0..flags.size {
      every each in flags.value_at(at).prerequisites {
        flags.position(each.flag) is some(needed) and result.has((at, needed))
      }
    }
  }

  var edges = List<(Int, Int)>()
  for position in 0..flags.size {
    for prerequisite in flags.value_at(position).prerequisites {
      needed = flags.position(prerequisite.flag)
        else fail :missing_prerequisite(flags.key_at(position), prerequisite.flag)
      edges.push((position, needed))
    }
  }

  edges
}

// The positions of the flags that `flag` depends on, directly or not, from the lowest up. Each is
// listed once, however many paths lead to it.
internal fn upstream_of<Value: Owned, Condition: Owned>(
  flag: Flag<Value, Condition>,
  flags: Map<Text, Flag<Value, Condition>>,
) -> List<Int> {
  claim every i in 0..result.size {
    every j in 0..i { result[j] < result[i] }
  }

  if flag.prerequisites.is_empty() { return [] }

  var positions =
    graph.reachable(needed_by(flag, flags), at => needed_by(flags.value_at(at), flags)).keys()
  positions.sort()
  positions
}

fn needed_by<Value: Owned, Condition: Owned>(
  flag: Flag<Value, Condition>,
  flags: Map<Text, Flag<Value, Condition>>,
) -> List<Int> {
  flag.prerequisites.map(each => {
    flags.position(each.flag) else panic("a configuration has every prerequisite")
  })
}
