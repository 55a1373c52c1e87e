import featureflags { Experiment, Exposure, Layer, LayerError, Rule }
import ./fixtures/designs { checkout }
import ./fixtures/fast_lane { fast_lane, ids_in_trial, pages, shop_with }
import ./fixtures/shop { ShopConfig, ShopDecision, Shopper, decide, refusal, trial }

// An older experiment has ended, so there are free buckets below those of "fast-lane".
fn pages_after_old() -> Layer {
  var layer = Layer.new("pages", salt: "pages-1")
  layer.add("old", 20)
  layer.add("fast-lane", 30)
  layer.remove("old")
  layer
}

fn buckets_of(layer: Layer, experiment: Str) -> List<Int> {
  span(0, 9999).filter(bucket => layer.owner(bucket) == experiment)
}

fn span(first: Int, last: Int) -> List<Int> { List.filled_by(last - first + 1, n => first + n) }

test "rolling back takes in nobody new, though lower buckets are free" {
  set_time_limit(120s)
  var config = shop_with([pages_after_old()])
  before = ids_in_trial(config)
  config.shrink("pages", "fast-lane", 10)
  if each(false, true) { config = ShopConfig.from_json(config.to_json()) }

  expect buckets_of(config.layers["pages"], "fast-lane") == span(2000, 2999)
  expect config.layers["pages"].free() == 90

  after = ids_in_trial(config)
  expect before.size == 29_832 and after.difference(before).size == 0
  expect after.size == 9836 and after.has(9) and not after.has(2) and before.has(13)
  expect "{decide(config, "checkout", Shopper { id: 13 })}".lines()
    .has(`  rule "trial": outside experiment fast-lane; bucket 4797 of layer pages is free`)
}

test "an experiment that grew around its neighbor keeps its lowest buckets" {
  var layer = pages(10)
  layer.add("search", 10)
  layer.grow("fast-lane", 30)
  layer.shrink("fast-lane", 15)
  expect buckets_of(layer, "fast-lane") == span(0, 999) + span(2000, 2499)
  expect buckets_of(layer, "search") == span(1000, 1999) and layer.free() == 75
}

test "an experiment that shrinks to 0% keeps its pins" {
  set_time_limit(120s)
  var config = shop_with([pages(30)])
  config.pin("pages", "fast-lane", "7")
  config.shrink("pages", "fast-lane", 0)
  expect ids_in_trial(config).keys() == [7]
  expect config.layers["pages"].free() == 100 and config.pinned_keys("pages", "fast-lane") == ["7"]
}

test "shrinking to the present share changes nothing, and nor does a refusal" {
  var config = shop_with([pages(30)])
  config.shrink("pages", "fast-lane", 30)
  expect config.shrink("pages", "fast-lane", 30.01) fails :would_grow(30, 30.01)
  expect config.shrink("pages", "nothing", 10) fails :unknown_experiment("nothing")
  expect config.shrink("nowhere", "fast-lane", 10) fails :unknown_layer("nowhere")
  expect config.grow("pages", "fast-lane", 10) fails :would_shrink(30, 10)
  expect config == shop_with([pages(30)])
  expect "{LayerError.would_grow(30, 30.01)}"
    == "going from 30.00% to 30.01% would take in new subjects"
}

test "growing again takes the lowest free buckets, and not those that were given up" {
  var layer = pages_after_old()
  layer.shrink("fast-lane", 10)
  layer.grow("fast-lane", 30)
  expect buckets_of(layer, "fast-lane") == span(0, 2999)
}

// In layer "pages", key 7 has bucket 5425, and key 9 has 2383.
fn checkout_for(config: ShopConfig, id: Int) -> ShopDecision {
  decide(config, "checkout", Shopper { id })
}

test "a subject stays in until the experiment shrinks past its very bucket" {
  var config = ShopConfig.build([trial("checkout", fast_lane)], [pages(60)])
  config.shrink("pages", "fast-lane", 54.26)
  expect checkout_for(config, 7).value() == :express

  config.shrink("pages", "fast-lane", 54.25)
  expect checkout_for(config, 7).value() == :classic
  expect checkout_for(config, 7).exposures().is_empty()
}

test "shrinking hands a subject to a later rule" {
  urgent = Experiment { layer: "copy", name: "urgent" }
  var wording = Layer.new("copy", salt: "copy-1"), flag = trial("checkout", fast_lane)
  wording.add("urgent", 100)
  flag.rules.push(Rule { name: "bold", experiment: urgent, value: :one_page })

  var config = ShopConfig.build([flag], [pages(60), wording])
  before = checkout_for(config, 7)
  expect before.value() == :express
  expect before.exposures() == [Exposure { flag: "checkout", rule: "trial", experiment: fast_lane }]

  config.shrink("pages", "fast-lane", 30)
  after = checkout_for(config, 7)
  expect after.exposures() == [Exposure { flag: "checkout", rule: "bold", experiment: urgent }]
  expect "{after}" == """
    checkout is one_page by rule "bold"
      rule "trial": outside experiment fast-lane; bucket 5425 of layer pages is free
      rule "bold": matched; bucket 7198 of layer copy belongs to urgent
    """
}

fn arms_seen(config: ShopConfig, id: Int) -> List<Text?> {
  checkout_for(config, id).exposures().map(exposure => exposure.arm)
}

test "arms outlast a rollback, a restart and growing again" {
  var flag = checkout()
  flag.rules[0].experiment = fast_lane
  var config = ShopConfig.build([flag], [pages(60)])
  expect arms_seen(config, 7) == ["a"] and arms_seen(config, 9) == ["b"]

  config.shrink("pages", "fast-lane", 30)
  expect arms_seen(config, 7).is_empty() and arms_seen(config, 9) == ["b"]

  config = ShopConfig.from_json(config.to_json())
  config.grow("pages", "fast-lane", 60)
  expect arms_seen(config, 7) == ["a"] and arms_seen(config, 9) == ["b"]
}

fn with_full_layer() -> ShopConfig {
  var layer = pages(60)
  layer.add("search", 40)
  ShopConfig.build([trial("checkout", fast_lane)], [layer])
}

test "shrinking makes room for another experiment" {
  var config = with_full_layer()
  expect refusal(() => config.grow("pages", "search", 50))
    == "that needs 10.00% more of the layer, but only 0.00% is free"

  config.shrink("pages", "fast-lane", 50)
  config.grow("pages", "search", 50)
  expect buckets_of(config.layers["pages"], "search") == span(5000, 9999)
  expect "{checkout_for(config, 7)}".lines().has(
    `  rule "trial": outside experiment fast-lane; bucket 5425 of layer pages belongs to search`
  )
}

test "each refusal about a layer has its words" {
  var config = with_full_layer()
  config.shrink("pages", "fast-lane", 50)
  config.grow("pages", "search", 50)
  expect refusal(() => config.grow("pages", "search", 40))
    == "going from 50.00% to 40.00% would drop subjects"
  expect refusal(() => config.shrink("nowhere", "search", 40)) == "there's no layer named nowhere"
  expect refusal(() => config.shrink("pages", "menu", 0))
    == "the layer has no experiment named menu"

  var layer = copy config.layers["pages"]
  expect refusal(() => layer.add("search", 0)) == "the layer already has an experiment named search"
}
