import featureflags { Arm, Experiment, Exposure, Layer, Prerequisite, Rollout, Rule, Split }
import json
import ./fixtures/designs { checkout, decide_at }
import ./fixtures/fast_lane { fast_lane, pages }
import ./fixtures/shop { Design, ShopConfig, ShopFlag, Shopper, decide }

const urgent = Experiment { layer: "copy", name: "urgent" }

fn in_fast_lane(arm: Str) -> Exposure {
  Exposure { flag: "checkout", rule: "designs", experiment: fast_lane, arm }
}

const saw_banner = Exposure { flag: "banner", rule: "bold", experiment: urgent }

fn banner_shop(rollout: Rollout? = none) -> ShopConfig {
  var wording = Layer.new("copy", "copy-1")
  wording.add("urgent", 100)

  var designs = checkout(rollout)
  designs.rules[0].experiment = fast_lane
  banner = ShopFlag {
    name: "banner",
    default: :classic,
    prerequisites: [Prerequisite { flag: "checkout", value: :one_page }],
    rules: [Rule { name: "bold", experiment: urgent, value: :express }],
  }

  ShopConfig.build([banner, designs], [pages(60), wording])
}

test "a split outside any experiment gives an exposure, unless the subject has no key" {
  config = ShopConfig.build([checkout(Rollout { percent: 75, salt: "checkout-1" })])
  expect decide(config, "checkout", Shopper { id: 7 }).exposures()
    == [Exposure { flag: "checkout", rule: "designs", arm: "a" }]
  expect decide_at(ShopConfig.build([checkout()]), "checkout", none).exposures().is_empty()
}

test "a prerequisite's exposure comes before that of the flag that was asked for" {
  decision = decide_at(banner_shop(), "banner", 5000)
  expect decision.value() == :express and decision.exposures() == [in_fast_lane("b"), saw_banner]
}

test "a prerequisite that's unmet still has its exposure" {
  decision = decide_at(banner_shop(), "banner", 4999)
  expect decision.value() == :classic and decision.verdict.reason == :unmet_prerequisite("checkout")
  expect decision.exposures() == [in_fast_lane("a")]
}

test "a subject has no exposure to an experiment until it grows to take them in" {
  var config = banner_shop()
  before = decide_at(config, "banner", 6000)
  expect before.value() == :classic and before.exposures().is_empty()

  config.grow("pages", "fast-lane", 70)
  after = decide_at(config, "banner", 6000)
  expect after.value() == :express and after.exposures() == [in_fast_lane("b"), saw_banner]
}

test "being in an experiment is no exposure if the rollout keeps the subject out" {
  config = banner_shop(Rollout { percent: 10, salt: "checkout-1" })
  expect decide_at(config, "checkout", 1000).exposures().is_empty()
}

test "a rule with only a rollout gives no exposure, even ahead of a split" {
  var flag = checkout()
  ramp = Rollout { percent: 50, salt: "ramp-1" }
  flag.rules.insert(0, Rule { name: "ramp", rollout: ramp, value: :express })
  expect decide_at(ShopConfig.build([flag]), "checkout", 0).exposures().is_empty()
}

fn with_one_arm(name: Str) -> ShopFlag {
  split = Split<Design>.new(name, [Arm { name: "only", value: :express, share: 100 }])
  ShopFlag { name, default: :classic, rules: [Rule { name: "all", split }] }
}

test "exposures can follow the order in which the flags were given, and a restart keeps it" {
  c = ShopFlag {
    name: "c",
    default: :classic,
    prerequisites: ["a", "b"].map(flag => Prerequisite<Design> { flag, value: :express }),
  }

  (first, second) = each(("a", "b"), ("b", "a"))
  var config = ShopConfig.build([with_one_arm(first), with_one_arm(second), c])
  expect config == ShopConfig.build([with_one_arm(second), with_one_arm(first), c])

  if each(false, true) { config = ShopConfig.from_json(config.to_json()) }
  expect decide(config, "c", Shopper { id: 7 }).exposures() == [
    Exposure { flag: first, rule: "all", arm: "only" },
    Exposure { flag: second, rule: "all", arm: "only" },
  ]
}

test "exposures can be logged as JSON" {
  expect json.encode(decide_at(banner_shop(), "banner", 5000).exposures())
    == `[{"flag":"checkout","rule":"designs","experiment":{"layer":"pages","name":"fast-lane"},"arm":"b"},`
      + `{"flag":"banner","rule":"bold","experiment":{"layer":"copy","name":"urgent"}}]`
}

test "exposures can be logged as text" {
  expect "{in_fast_lane("b")}"
    == `flag checkout, rule designs, experiment fast-lane of layer pages, arm b`
  expect "{saw_banner}" == `flag banner, rule bold, experiment urgent of layer copy`
}
