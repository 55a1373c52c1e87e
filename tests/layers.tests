import featureflags { Layer, Percent }

fn layer_with_two() -> Layer {
  var layer = Layer.new("checkout", "pepper")
  layer.add("a", 10)
  layer.add("b", 30)
  layer
}

test "an experiment grows around its neighbor" {
  var layer = layer_with_two()
  layer.grow("a", 15)
  expect layer.owner(0) == "a" and layer.owner(999) == "a"
  expect layer.owner(1000) == "b" and layer.owner(3999) == "b"
  expect layer.owner(4000) == "a" and layer.owner(4499) == "a" and layer.owner(4500) is none
  expect layer.share("a") == 15 and layer.share("b") == 30 and layer.free() == 55
}

test "the last free bucket can be had, and one more is refused with nothing changed" {
  var layer = layer_with_two()
  expect layer.grow("a", 70.01) fails :not_enough_room(60.01, 60)
  expect layer.add("c", 60.01) fails :not_enough_room(60.01, 60)
  expect layer == layer_with_two() and layer.share("c") is none

  layer.grow("a", 70)
  expect layer.free() == 0 and layer.owner(9999) == "a"
}

test "other refusals change nothing either" {
  var layer = layer_with_two()
  expect layer.add("a", 1) fails :duplicate_experiment("a")
  expect layer.grow("c", 1) fails :unknown_experiment("c")
  expect layer.remove("c") fails :unknown_experiment("c")
  expect layer.grow("b", 29.99) fails :would_shrink(30, 29.99)
  expect layer == layer_with_two()
}

test "a removed experiment's buckets go to the next that grows" {
  var layer = layer_with_two()
  layer.remove("a")
  expect layer.owner(0) is none and layer.share("a") is none and layer.free() == 70
  layer.grow("b", 45)
  expect layer.owner(0) == "b" and layer.owner(4499) == "b" and layer.owner(4500) is none
}

test "an experiment at 0%, and the layer's name and salt, outlast changes to the others" {
  var layer = layer_with_two()
  layer.add("waiting", 0)
  layer.add("c", 5)
  layer.grow("b", 35)
  layer.remove("a")
  expect layer.experiments.keys() == ["b", "waiting", "c"] and layer.share("waiting") == 0
  expect layer.name == "checkout" and layer.salt == "pepper"
}

type Name = a | b | c
type Step = add(Name, Percent) | grow(Name, Percent) | shrink(Name, Percent) | remove(Name)

// Takes the step in a model that only knows each experiment's share, and says if it was allowed.
fn step_shares(edit shares: Map<Name, Int>, step: Step) -> Bool {
  var next = copy shares
  is_allowed = match step {
    :add(name, percent) => next.put(name, percent.units) is none
    :grow(name, percent) =>
      next.put(name, percent.units) is some(before) and before <= percent.units
    :shrink(name, percent) =>
      next.put(name, percent.units) is some(before) and percent.units <= before
    :remove(name) => next.swap_remove(name) is not none
  }

  if not is_allowed or next.values().sum() > 10_000 { return false }
  shares = next
  true
}

fn step_layer(edit layer: Layer, step: Step) -> Bool {
  {
    match step {
      :add(name, percent) => layer.add(name.name, percent)
      :grow(name, percent) => layer.grow(name.name, percent)
      :shrink(name, percent) => layer.shrink(name.name, percent)
      :remove(name) => layer.remove(name.name)
    }
  } catch _ {
    return false
  }

  true
}

test "shares follow a model, and a bucket leaves its experiment only when that shrinks or ends" (
  steps: List<Step>,
) {
  var layer = Layer.new("checkout", "pepper"), shares = Map<Name, Int>()
  for step in steps {
    before = copy layer
    is_allowed = step_shares(edit shares, step)
    expect step_layer(edit layer, step) == is_allowed
    expect is_allowed or layer == before
    expect layer.name == "checkout" and layer.salt == "pepper"
    expect Name.all.all(name => layer.share(name.name)?.units == shares.get(name))
    expect layer.free().units == 10_000 - shares.values().sum()

    // An experiment keeps as many of its buckets as its share allows, from the lowest up.
    var to_keep = Map.of(Name.all, name => (copy name.name, shares.get(name) else 0))
    for bucket in 0..10_000 {
      owner = before.owner(bucket) else continue
      expect layer.owner(bucket) == if to_keep[owner] > 0 { owner } else { none }
      to_keep[owner] -= 1
    }
  }
}
