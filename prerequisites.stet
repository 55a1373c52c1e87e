// The graph that prerequisites form. Nothing here recurses, so a chain of them can be any length.
part prerequisites_spec

import graph { Graph }
import ./errors { ConfigError }
import ./flag { Flag }

// Returns the same flags, with each after its prerequisites.
internal fn in_dependency_order<Value: Owned + Copy, Condition: Owned + Copy>(
  flags: Map<Text, Flag<Value, Condition>>,
) -> Map<Text, Flag<Value, Condition>> fails ConfigError {
  claim if succeeds { is_in_dependency_order(result) }
  claim if succeeds {
    every name, flag in flags { result.get(name) is some(kept) and identical(kept, flag) }
  }

  claim if succeeds {
    every name, kept in result { flags.get(name) is some(flag) and identical(kept, flag) }
  }

  claim if fails problem { is_prerequisite_fault_in(problem, flags) }

  order = sorted_positions(flags)
  var ordered = Map<Text, Flag<Value, Condition>>()
  for done, node in order {
    invariant every at in 0..done { ordered.has(flags.key_at(order[at])) }
    invariant every name, kept in ordered {
      flags.get(name) is some(flag) and identical(kept, flag)
    }

    // A flag's prerequisites are earlier in `order`, so they're already here when it's added.
    invariant is_in_dependency_order(ordered)

    ordered[flags.key_at(node)] = flags.value_at(node)
  }

  ordered
}

// The position of every flag, each after those of its prerequisites.
fn sorted_positions<Value: Owned, Condition: Owned>(
  flags: Map<Text, Flag<Value, Condition>>,
) -> List<u32> fails ConfigError {
  claim if succeeds {
    every node in result { node < flags.size }
  }

  claim if succeeds {
    every at in 0..flags.size { result.has(u32(at)) }
  }

  claim if succeeds {
    every done, node in result {
      every each in flags.value_at(node).prerequisites {
        any at in 0..done { flags.position(each.flag) == Int(result[at]) }
      }
    }
  }

  claim if fails problem { is_prerequisite_fault_in(problem, flags) }

  needs =
    Graph.from_edges(flags.size, edges_of(flags)) else panic("over 2^30 flags or prerequisites")
  needs.reverse_toposort() catch cycle {
    // The graph package doesn't claim that its cycle is a real one, so that's checked here.
    names = cycle.nodes.map(node => copy flags.key_at(node))
    if not is_circle(names, flags) { panic("a cycle that the graph package finds is a real one") }
    fail :circular_prerequisites(names)
  }
}

fn is_circle<Value: Owned, Condition: Owned>(
  names: [Text],
  flags: Map<Text, Flag<Value, Condition>>,
) -> Bool {
  claim result == each_needs_the_next(names, flags)

  for at, name in names {
    flag = flags.get(name) else return false
    next = names.get(at + 1) else names[0]
    if not flag.prerequisites.any(each => each.flag == next) { return false }
  }

  not names.is_empty()
}

// An edge from each flag's position to that of each of its prerequisites.
fn edges_of<Value: Owned, Condition: Owned>(
  flags: Map<Text, Flag<Value, Condition>>,
) -> List<(Int, Int)> fails ConfigError {
  claim if succeeds {
    every at in 0..flags.size {
      every each in flags.value_at(at).prerequisites {
        flags.position(each.flag) is some(needed) and result.has((at, needed))
      }
    }
  }

  claim if fails problem { is_prerequisite_fault_in(problem, flags) }

  var edges = List<(Int, Int)>()
  for position in 0..flags.size {
    for prerequisite in flags.value_at(position).prerequisites {
      needed = flags.position(prerequisite.flag)
        else fail :missing_prerequisite(flags.key_at(position), prerequisite.flag)
      edges.push((position, needed))
    }
  }

  edges
}

// The positions of the flags that `flag` depends on, directly or not, from the lowest up. Each is
// listed once, however many paths lead to it.
internal fn upstream_of<Value: Owned, Condition: Owned>(
  flag: Flag<Value, Condition>,
  flags: Map<Text, Flag<Value, Condition>>,
) -> List<Int> {
  proved require is_in_dependency_order(flags)
  proved require flags.get(flag.name) is some(kept) and identical(kept, flag)
  claim never panics
  claim terminates
  claim is_upstream_of(flag, result, flags)
  claim every i in 0..result.size {
    every j in 0..i { result[j] < result[i] }
  }

  if flag.prerequisites.is_empty() { return [] }

  var positions = search_from(flag, flags).keys()
  positions.sort()
  positions
}

// This isn't `graph.reachable`, whose claims don't say that it ends, or which nodes it asks about.
fn search_from<Value: Owned, Condition: Owned>(
  flag: Flag<Value, Condition>,
  flags: Map<Text, Flag<Value, Condition>>,
) -> Set<Int> {
  proved require is_in_dependency_order(flags)
  proved require flags.get(flag.name) is some(kept) and identical(kept, flag)
  claim never panics
  claim terminates
  claim is_upstream_of(flag, result.keys(), flags)

  var found = Set<Int>(), done = 0
  add_prerequisites(edit found, flag, flags)
  while done < found.size {
    decreases (1 << 32) - done  // No Set is larger than that.
    invariant 0 <= done <= found.size
    invariant has_only_needs_of(flag, found.keys(), flags)
    invariant has_prerequisites_of(flag, found.keys(), flags)
    invariant every i in 0..done {
      has_prerequisites_of(flags.value_at(found.key_at(i)), found.keys(), flags)
    }

    add_prerequisites(edit found, flags.value_at(found.key_at(done)), flags)
    done += 1
  }

  found
}

fn add_prerequisites<Value: Owned, Condition: Owned>(
  edit found: Set<Int>,
  flag: Flag<Value, Condition>,
  flags: Map<Text, Flag<Value, Condition>>,
) {
  proved require every each in flag.prerequisites { flags.has(each.flag) }
  claim never panics
  claim (old found).keys().is_prefix_of(found.keys())
  claim has_prerequisites_of(flag, found.keys(), flags)
  claim every at in found {
    (old found).has(at) or (0 <= at < flags.size and flag.needs(flags.key_at(at)))
  }

  for each in flag.prerequisites {
    found.add(flags.position(each.flag) else panic("a configuration has every prerequisite"))
  }
}
