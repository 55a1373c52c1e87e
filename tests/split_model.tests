// Compares a live split with a plain reading of its rules, through generated changes.
import featureflags { Percent }
import ./fixtures/designs { checkout }
import ./fixtures/shop { ShopConfig }

type Name = a | b | c | d | e

// A reweighing gives the arms shares in proportion to their weights, and lists them from `first`
// on.
type Change = reweigh(weights: [u8; 5], first: u8) | add(Name) | remove(Name) | restart | rebuild
type Changes = List<Change> where it.size <= 10

data Model { arms: List<Name>, owners: List<Name> }

fn Model.held_by(self, arm: Name) -> List<Int> {
  List.filled_by(10_000, bucket => bucket).filter(bucket => @owners[bucket] == arm)
}

fn Model.reweigh(edit self, wanted: Map<Name, Int>) {
  var left = @arms.flat_map(arm => {
    held = @held_by(arm)
    copy held.last_items(max(held.size - wanted[arm], 0))
  })

  left.sort()
  for (arm, needed) in @arms.map(arm => (arm, max(wanted[arm] - @held_by(arm).size, 0))) {
    for bucket in left[..needed] { @owners[bucket] = arm }
    left.remove_range(0, needed)
  }
}

// A third of the weights count as 0, so that arms can often be removed.
fn bucket_counts(arms: [Name], weights: [u8; 5]) -> Map<Name, Int> {
  used = weights.map(weight => if weight % 3 == 0 { 0 } else { Int(weight) })
  total = max(arms.sum(arm => used[Int(arm)]), 1)
  var counts = Map.of(arms, arm => (arm, used[Int(arm)] * 10_000 / total))
  counts[arms[0]] += 10_000 - counts.values().sum()
  counts
}

fn change_both(edit config: ShopConfig, edit model: Model, change: Change) {
  match change {
    :reweigh(weights, first) => {
      wanted = bucket_counts(model.arms, weights)
      at = Int(first) % model.arms.size
      listed = model.arms[at..] + model.arms[..at]
      config.reweigh(
        "checkout",
        "designs",
        listed.map(arm => (copy arm.name, Percent.units(wanted[arm]))),
      )
      model.reweigh(wanted)
    }
    :add(arm) if model.arms.has(arm) => {
      expect config.add_arm("checkout", "designs", arm.name, :express) fails :duplicate_arm(_)
    }
    :add(arm) => {
      config.add_arm("checkout", "designs", arm.name, :express)
      model.arms.push(arm)
    }
    :remove(arm) if model.owners.has(arm) or not model.arms.has(arm) => {
      expect config.remove_arm("checkout", "designs", arm.name) fails
    }
    :remove(arm) => {
      config.remove_arm("checkout", "designs", arm.name)
      model.arms.retain(each => each != arm)
    }
    :restart => config = ShopConfig.from_json(config.to_json())
    :rebuild => config = ShopConfig.build(config.flags.values(), config.layers.values())
  }
}

fn owners_in(config: ShopConfig) -> List<Name> {
  split = config.flags["checkout"].rules[0].split else panic("the rule has a split")
  List.filled_by(10_000, bucket => {
    Name.from_name(split.owner(bucket).name) else panic("every arm has one of the names")
  })
}

test "a split agrees with the model, and a bucket only goes from an arm that shrank to one that grew" (
  changes: Changes,
) {
  var config = ShopConfig.build([checkout()])
  var model = Model {
    arms: [:a, :b, :c],
    owners: List.filled(5000, Name.a) + List.filled(3000, Name.b) + List.filled(2000, Name.c),
  }

  var before = owners_in(config)
  for change in changes {
    change_both(edit config, edit model, change)
    after = owners_in(config)
    expect after == model.owners
    expect config.shares("checkout", "designs")
      == model.arms.map(arm => (copy arm.name, Percent.units(after.count(each => each == arm))))

    growth =
      Name.all.map(arm => after.count(each => each == arm) - before.count(each => each == arm))
    for bucket, was in before {
      expect after[bucket] == was or (growth[Int(was)] < 0 and growth[Int(after[bucket])] > 0)
    }

    before = after
  }
}
