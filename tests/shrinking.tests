import featureflags { Layer, Percent }
import ./fast_lane { shop_with }
import ./shop { ShopConfig, Shopper, decide }

// Which of the keys 0 to 99999 get their value by the rule that has the experiment.
fn keys_in_trial(config: ShopConfig) -> Set<Int> {
  var ids = Set<Int>()
  for id in 0..100_000 {
    if decide(config, "checkout", Shopper { id }).verdict.reason == :rule("trial") { ids.add(id) }
  }

  ids
}

// An older experiment has ended, so there are free buckets below those of "fast-lane".
fn pages_after_old() -> Layer {
  var layer = Layer.new("pages", salt: "pages-1")
  layer.add("old", 20)
  layer.add("fast-lane", 30)
  layer.remove("old")
  layer
}

// This is the only way that README.md gives.
fn roll_back(edit config: ShopConfig, percent: Percent) {
  var layer = copy config.layers["pages"]
  layer.remove("fast-lane")
  layer.add("fast-lane", percent)
  config = ShopConfig.build(config.flags.values(), [layer])
}

test "rolling back takes in nobody new, though lower buckets are free" {
  set_time_limit(120s)
  var config = shop_with([pages_after_old()])
  before = keys_in_trial(config)
  roll_back(edit config, 10)
  after = keys_in_trial(config)
  expect before.size == 29_832 and after.difference(before).size == 0
}
