// The graph that prerequisites form. Nothing here recurses, so a chain of them can be any length.
import graph { Graph }
import ./errors { ConfigError }
import ./flag { Flag }

// Returns the same flags, with each after its prerequisites.
internal fn in_dependency_order<Value: Owned + Copy, Condition: Owned + Copy>(
  flags: Map<Text, Flag<Value, Condition>>,
) -> Map<Text, Flag<Value, Condition>> fails ConfigError {
  var edges = List<(Int, Int)>()
  for position in 0..flags.size {
    for prerequisite in flags.value_at(position).prerequisites {
      needed = flags.position(prerequisite.flag)
        else fail :missing_prerequisite(flags.key_at(position), prerequisite.flag)
      edges.push((position, needed))
    }
  }

  needs = Graph.from_edges(flags.size, edges) else panic("over 2^30 flags or prerequisites")
  order = needs.reverse_toposort() catch cycle {
    fail :circular_prerequisites(cycle.nodes.map(node => copy flags.key_at(node)))
  }

  var ordered = Map<Text, Flag<Value, Condition>>()
  for node in order { ordered[flags.key_at(node)] = flags.value_at(node) }
  ordered
}

// The positions of the flags that `flag` depends on, directly or not, from the lowest up. Each is
// listed once, however many paths lead to it.
internal fn upstream_of<Value: Owned, Condition: Owned>(
  flag: Flag<Value, Condition>,
  flags: Map<Text, Flag<Value, Condition>>,
) -> List<Int> {
  claim every i in 0..result.size {
    every j in 0..i { result[j] < result[i] }
  }

  if flag.prerequisites.is_empty() { return [] }

  var positions =
    graph.reachable(needed_by(flag, flags), at => needed_by(flags.value_at(at), flags)).keys()
  positions.sort()
  positions
}

fn needed_by<Value: Owned, Condition: Owned>(
  flag: Flag<Value, Condition>,
  flags: Map<Text, Flag<Value, Condition>>,
) -> List<Int> {
  flag.prerequisites.map(each => {
    flags.position(each.flag) else panic("a configuration has every prerequisite")
  })
}
