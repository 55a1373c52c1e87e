// What `sound_configuration_is_built` needs for its proof.
part of proved

// Somewhere in a circle, a flag's rank is no higher than that of the next.
proof fn rank_cannot_always_fall(circle: [Text], ranks: Map<Text, Int>) {
  require circle.size > 0
  claim any at, name in circle {
    rank_of(name, ranks) <= rank_of(circle[next_around(at, circle.size)], ranks)
  }

  if circle.find_min_by(name => rank_of(name, ranks)) is some(lowest) {
    prove rank_of(circle[lowest], ranks) <= rank_of(circle[next_around(lowest, circle.size)], ranks)
  }
}
