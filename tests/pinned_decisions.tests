import featureflags { Attempt, Experiment, Exposure, Layer, Prerequisite, Rollout }
import ./fixtures/designs { checkout }
import ./fixtures/fast_lane { fast_lane, ids_in_trial, pages, pages_with_search, shop_with }
import ./fixtures/shop { ShopConfig, ShopDecision, Shopper, decide, hash, holds, trial }

const search = Experiment { layer: "pages", name: "search" }

const pinned_words = """
  checkout is express by rule "trial"
    rule "staff": condition staff doesn't hold
    rule "trial": matched; pinned to fast-lane in layer pages
  """

fn with_7_pinned(take config: ShopConfig) -> ShopConfig {
  config.pin("pages", "fast-lane", "7")
  config
}

fn for_7(config: ShopConfig, flag: Str = "checkout") -> ShopDecision {
  decide(config, flag, Shopper { id: 7 })
}

test "a pinned key is in the experiment, with the usual exposure, until it's unpinned" {
  var config = with_7_pinned(shop_with([pages()]))
  decision = for_7(config)
  expect "{decision}" == pinned_words
  expect decision.verdict.attempts[1..]
    == [Attempt { rule: "trial", outcome: :matched, pin: fast_lane }]
  expect decision.exposures()
    == [Exposure { flag: "checkout", rule: "trial", experiment: fast_lane }]

  config.unpin("pages", "fast-lane", "7")
  expect "{for_7(config)}" == """
    checkout is one_page by rule "ramp"
      rule "staff": condition staff doesn't hold
      rule "trial": outside experiment fast-lane; bucket 5425 of layer pages is free
      rule "ramp": matched; rollout bucket 5120, where 75.00% takes those below 7500
    """
}

test "a pin adds one key to the experiment" {
  before = ids_in_trial(shop_with([pages()]))
  after = ids_in_trial(with_7_pinned(shop_with([pages()])))
  expect before.size == 19_928 and after.size == 19_929
  expect after.difference(before).keys() == [7]
}

test "at 0%, only the very key that's pinned is in the experiment" {
  config = with_7_pinned(shop_with([pages(0)]))
  expect ids_in_trial(config).keys() == [7]
  expect config.decide("checkout", Shopper {}, holds, _ => "07", hash).value() != :express
  expect decide(config, "checkout", Shopper { id: none }).verdict.reason == :no_rule_matched
}

test "a subject with no key isn't taken for the empty key" {
  var config = shop_with([pages(0)])
  config.pin("pages", "fast-lane", "")
  expect config.decide("checkout", Shopper {}, holds, _ => "", hash).value() == :express
  expect decide(config, "checkout", Shopper { id: none }).verdict.reason == :no_rule_matched
}

test "the pin is still the reason once the experiment has grown over the key's bucket" {
  var config = with_7_pinned(shop_with([pages()]))
  config.grow("pages", "fast-lane", 60)
  expect "{for_7(config)}" == pinned_words

  config.unpin("pages", "fast-lane", "7")
  expect "{for_7(config)}".lines().last()
    == `  rule "trial": matched; bucket 5425 of layer pages belongs to fast-lane`
}

fn pinned_designs(ramp: Rollout) -> ShopDecision {
  var flag = checkout(ramp)
  flag.rules[0].experiment = fast_lane
  for_7(with_7_pinned(ShopConfig.build([flag], [pages()])))
}

test "the split gives a pinned key its arm" {
  decision = pinned_designs(Rollout { percent: 75, salt: "checkout-1" })
  expect "{decision}" == """
    checkout is classic by rule "designs"
      rule "designs": matched; pinned to fast-lane in layer pages; rollout bucket 5120, where 75.00% takes those below 7500; split bucket 4264 belongs to arm a
    """
  expect decision.exposures()
    == [Exposure { flag: "checkout", rule: "designs", experiment: fast_lane, arm: "a" }]
}

test "the rollout can keep a pinned key out" {
  decision = pinned_designs(Rollout { percent: 50, salt: "checkout-1" })
  expect "{decision}" == """
    checkout is classic by default, as no rule matched
      rule "designs": outside the rollout; pinned to fast-lane in layer pages; rollout bucket 5120, where 50.00% takes those below 5000
    """
  expect decision.exposures().is_empty()
}

test "so can a condition or a prerequisite, and a pin counts in the flag that's needed too" {
  var staff = trial("staff", fast_lane), banner = trial("banner", fast_lane)
  staff.rules[0].when = [:staff]
  banner.prerequisites = [Prerequisite { flag: "staff", value: :express }]
  config = with_7_pinned(ShopConfig.build([staff, banner], [pages(0)]))

  expect for_7(config, "staff").verdict.attempts
    == [Attempt { rule: "trial", outcome: :failed_condition(Frozen.of(:staff)) }]
  expect for_7(config, "banner").verdict.reason == :unmet_prerequisite("staff")

  exposures = decide(config, "banner", Shopper { id: 7, is_staff: true }).exposures()
  expect exposures.map(exposure => exposure.flag) == ["staff", "banner"]
}

test "pinned keys stay in through a restart, and through building again" {
  var config = shop_with([pages()])
  for key in ["9", "7", "9"] { config.pin("pages", "fast-lane", key) }
  again = each(
    ShopConfig.from_json(config.to_json()),
    ShopConfig.build(config.flags.values(), config.layers.values()),
  )

  expect again.pinned_keys("pages", "fast-lane") == ["9", "7"]
  expect [9, 7].all(
    id => decide(again, "checkout", Shopper { id }).verdict.reason == :rule("trial")
  )
}

test "a pin takes its key out of the experiment that holds its bucket, until it's unpinned" {
  flags = [trial("checkout", fast_lane), trial("results", search)]
  var config = with_7_pinned(ShopConfig.build(flags, [pages_with_search()]))
  expect for_7(config).value() == :express
  expect for_7(config, "results").exposures().is_empty()
  expect "{for_7(config, "results")}" == """
    results is classic by default, as no rule matched
      rule "trial": outside experiment search; pinned to fast-lane in layer pages
    """

  config.unpin("pages", "fast-lane", "7")
  expect for_7(config).value() == :classic and for_7(config, "results").value() == :express
}

test "another experiment that grows over a pinned key's bucket doesn't get the key" {
  var layer = pages()
  layer.add("search", 0)
  flags = [trial("checkout", fast_lane), trial("results", search)]
  var config = with_7_pinned(ShopConfig.build(flags, [layer]))
  config.grow("pages", "search", 80)
  expect for_7(config).value() == :express and for_7(config, "results").value() == :classic
}

test "a pin means nothing in another layer, where the key can have a pin of its own" {
  var emails = Layer.new("emails", "emails-1")
  emails.add("fast-lane", 0)
  emails.add("digest", 0)
  flags = [
    trial("checkout", fast_lane),
    trial("receipt", Experiment { layer: "emails", name: "fast-lane" }),
    trial("digest", Experiment { layer: "emails", name: "digest" }),
  ]

  var config = with_7_pinned(ShopConfig.build(flags, [pages(), emails]))
  expect for_7(config, "receipt").value() == :classic

  config.pin("emails", "digest", "7")
  expect for_7(config).value() == :express and for_7(config, "digest").value() == :express
}
