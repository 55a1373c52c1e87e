import featureflags { Layer, LayerError }
import ./fixtures/fast_lane { ids_in_trial, pages, shop_with }
import ./fixtures/shop { ShopConfig, Shopper, decide }

// An older experiment has ended, so there are free buckets below those of "fast-lane".
fn pages_after_old() -> Layer {
  var layer = Layer.new("pages", salt: "pages-1")
  layer.add("old", 20)
  layer.add("fast-lane", 30)
  layer.remove("old")
  layer
}

fn buckets_of(layer: Layer, experiment: Str) -> List<Int> {
  span(0, 9999).filter(bucket => layer.owner(bucket) == experiment)
}

fn span(first: Int, last: Int) -> List<Int> { List.filled_by(last - first + 1, n => first + n) }

test "rolling back takes in nobody new, though lower buckets are free" {
  set_time_limit(120s)
  var config = shop_with([pages_after_old()])
  before = ids_in_trial(config)
  config.shrink("pages", "fast-lane", 10)
  if each(false, true) { config = ShopConfig.from_json(config.to_json()) }

  expect buckets_of(config.layers["pages"], "fast-lane") == span(2000, 2999)
  expect config.layers["pages"].free() == 90

  after = ids_in_trial(config)
  expect before.size == 29_832 and after.difference(before).size == 0
  expect after.size == 9836 and after.has(9) and not after.has(2) and before.has(13)
  expect "{decide(config, "checkout", Shopper { id: 13 })}".lines()
    .has(`  rule "trial": outside experiment fast-lane; bucket 4797 of layer pages is free`)
}

test "an experiment that grew around its neighbor keeps its lowest buckets" {
  var layer = pages(10)
  layer.add("search", 10)
  layer.grow("fast-lane", 30)
  layer.shrink("fast-lane", 15)
  expect buckets_of(layer, "fast-lane") == span(0, 999) + span(2000, 2499)
  expect buckets_of(layer, "search") == span(1000, 1999) and layer.free() == 75
}

test "an experiment that shrinks to 0% keeps its pins" {
  set_time_limit(120s)
  var config = shop_with([pages(30)])
  config.pin("pages", "fast-lane", "7")
  config.shrink("pages", "fast-lane", 0)
  expect ids_in_trial(config).keys() == [7]
  expect config.layers["pages"].free() == 100 and config.pinned_keys("pages", "fast-lane") == ["7"]
}

test "shrinking to the present share changes nothing, and nor does a refusal" {
  var config = shop_with([pages(30)])
  config.shrink("pages", "fast-lane", 30)
  expect config.shrink("pages", "fast-lane", 30.01) fails :would_grow(30, 30.01)
  expect config.shrink("pages", "nothing", 10) fails :unknown_experiment("nothing")
  expect config.shrink("nowhere", "fast-lane", 10) fails :unknown_layer("nowhere")
  expect config.grow("pages", "fast-lane", 10) fails :would_shrink(30, 10)
  expect config == shop_with([pages(30)])
  expect "{LayerError.would_grow(30, 30.01)}"
    == "going from 30.00% to 30.01% would take in new subjects"
}

test "growing again takes the lowest free buckets, and not those that were given up" {
  var layer = pages_after_old()
  layer.shrink("fast-lane", 10)
  layer.grow("fast-lane", 30)
  expect buckets_of(layer, "fast-lane") == span(0, 2999)
}
