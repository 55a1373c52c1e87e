import featureflags {
  ConfigError, Experiment, Layer, LayerError, Prerequisite, Rollout, Rule, SplitError,
}
import ./fixtures/fast_lane { pages, shop_with }
import ./fixtures/shop { ShopConfig, ShopFlag, Shopper, decide, decide_with_hash, refusal }

fn shop_config() -> ShopConfig {
  var layer = Layer.new("pages", "pepper")
  layer.add("short-cart", 20)
  layer.add("search", 30)

  cart = ShopFlag {
    name: "cart",
    default: :classic,
    rules: [
      Rule { name: "French", when: [:country("FR")], value: :express },
      Rule {
        name: "trial",
        experiment: Experiment { layer: "pages", name: "short-cart" },
        rollout: Rollout { percent: 12.5, salt: "arms" },
        value: :one_page,
      },
    ],
  }

  checkout = ShopFlag {
    name: "checkout",
    default: :classic,
    prerequisites: [Prerequisite { flag: "cart", value: :one_page }],
    rules: [Rule { name: "everyone", value: :express }],
  }

  ShopConfig.build([checkout, cart], [layer])
}

test "a match is explained down to its buckets" {
  expect "{decide_with_hash(shop_config(), "checkout", 7)}" == """
    checkout is express by rule "everyone"
      prerequisite cart: met, as it's one_page
      rule "everyone": matched
    cart is one_page by rule "trial"
      rule "French": condition country("FR") doesn't hold
      rule "trial": matched; bucket 7 of layer pages belongs to short-cart; rollout bucket 7, where 12.50% takes those below 1250
    """
}

test "a default is explained down to its cause" {
  expect "{decide_with_hash(shop_config(), "checkout", 2000)}" == """
    checkout is classic by default, as prerequisite cart isn't met
      prerequisite cart: not met, as it's classic and not one_page
    cart is classic by default, as no rule matched
      rule "French": condition country("FR") doesn't hold
      rule "trial": outside experiment short-cart; bucket 2000 of layer pages belongs to search
    """
}

test "each other way to miss a rule has its words" {
  expect "{decide_with_hash(shop_config(), "cart", 9000)}".ends_with(
    "bucket 9000 of layer pages is free"
  )
  expect "{decide_with_hash(shop_config(), "cart", 1250)}".contains(
    "outside the rollout; bucket 1250"
  )
  expect "{decide(shop_config(), "cart", Shopper { id: none })}".ends_with("the subject has no key")
}

test "every prerequisite is put into words, and so is every flag behind them" {
  config = ShopConfig.build([
    ShopFlag { name: "ledger", default: :classic },
    ShopFlag {
      name: "payments",
      default: :classic,
      prerequisites: [Prerequisite { flag: "ledger", value: :classic }],
    },
    ShopFlag { name: "cart", default: :classic },
    ShopFlag {
      name: "wallet",
      default: :classic,
      prerequisites: [
        Prerequisite { flag: "cart", value: :express },
        Prerequisite { flag: "payments", value: :classic },
      ],
    },
  ])

  expect "{decide(config, "wallet", Shopper {})}" == """
    wallet is classic by default, as prerequisite cart isn't met
      prerequisite cart: not met, as it's classic and not express
      prerequisite payments: met, as it's classic
    cart is classic by default, as no rule matched
    payments is classic by default, as no rule matched
      prerequisite ledger: met, as it's classic
    ledger is classic by default, as no rule matched
    """
}

test "each refusal to widen has its words" {
  (flag, rule, words) = each(
    ("checkout", "ramp", "going from 75.00% to 50.00% would drop subjects"),
    ("checkout", "trial", "rule trial of flag checkout has no rollout"),
    ("checkout", "rump", "flag checkout has no rule named rump"),
    ("cart", "ramp", "there's no flag named cart"),
  )

  var config = shop_with([pages()])
  expect refusal(() => config.widen(flag, rule, 50)) == words
}

test "each refusal about a split has its words" {
  (error, words) = each(
    (SplitError.unknown_flag("cart"), "there's no flag named cart"),
    (SplitError.unknown_rule("cart", "staff"), "flag cart has no rule named staff"),
    (SplitError.no_split("cart", "staff"), "rule staff of flag cart has no split"),
    (SplitError.unknown_arm("z"), "the split has no arm named z"),
    (SplitError.missing_arm("c"), "arm c wasn't given a share"),
    (SplitError.duplicate_arm("b"), "arm b would be listed twice"),
    (SplitError.wrong_total(99.99), "the shares add up to 99.99%, and not 100%"),
    (SplitError.arm_has_share("c", 20), "arm c still has 20.00%, so reweigh it to 0% first"),
  )

  expect "{error}" == words
  expect "{ConfigError.no_value_or_split("cart", "staff")}"
    == "rule staff of flag cart has neither a value nor a split"
  expect "{ConfigError.value_and_split("cart", "staff")}"
    == "rule staff of flag cart has both a value and a split"
}

test "each refusal about a pin has its words" {
  (error, words) = each(
    (LayerError.has_pins("cart"), "experiment cart still has pinned keys, so unpin them first"),
    (
      LayerError.already_pinned("7", "cart"),
      "key 7 is already pinned to cart in that layer, so unpin it first",
    ),
    (LayerError.not_pinned("9", "cart"), "key 9 isn't pinned to cart"),
  )

  expect "{error}" == words
}
