import featureflags { Percent, Rule }
import ./fixtures/designs { arm_in, checkout, decide_at, layout }
import ./fixtures/shop { ShopConfig }

fn arms_of(config: ShopConfig) -> Text {
  layout(config.flags["checkout"].rules[0].split else panic("the rule has a split"))
}

fn reweigh(edit config: ShopConfig, shares: [(Text, Percent)]) {
  config.reweigh("checkout", "designs", shares)
}

fn twice_reweighed() -> ShopConfig {
  var config = ShopConfig.build([checkout()])
  reweigh(edit config, [("a", 20), ("b", 30), ("c", 50)])
  config = ShopConfig.from_json(config.to_json())
  reweigh(edit config, [("c", 20), ("b", 40), ("a", 40)])
  config
}

test "an arm that shrinks gives up its highest buckets, and no others change hands" {
  var config = ShopConfig.build([checkout()])
  reweigh(edit config, [("a", 20), ("b", 30), ("c", 50)])
  expect arms_of(config) == "a 0-1999, c 2000-4999, b 5000-7999, c 8000-9999"
  expect decide_at(config, "checkout", 2000).value() == :express
  expect arm_in(decide_at(config, "checkout", 1999)) == "a"
}

test "arms that grow take the lowest buckets in the split's order, and not the request's" {
  config = twice_reweighed()
  expect arms_of(config)
    == "a 0-1999, c 2000-3999, a 4000-4999, b 5000-7999, a 8000-8999, b 9000-9999"
  expect config.shares("checkout", "designs") == [("a", 40), ("b", 40), ("c", 20)]
}

test "a reweighed split is the same after a restart, or when it's built again" {
  config = twice_reweighed()
  expect ShopConfig.from_json(config.to_json()) == config
  expect ShopConfig.build(config.flags.values(), config.layers.values()) == config
}

test "the shares that a split already has change nothing" {
  var config = ShopConfig.build([checkout()])
  reweigh(edit config, [("a", 50), ("b", 30), ("c", 20)])
  expect config == ShopConfig.build([checkout()])

  config = twice_reweighed()
  reweigh(edit config, config.shares("checkout", "designs"))
  expect config == twice_reweighed()
}

test "a reweighing that's refused says why, and changes nothing" {
  var config = ShopConfig.build([checkout()])
  expect reweigh(edit config, [("a", 33.33), ("b", 33.33), ("c", 33.33)]) fails :wrong_total(99.99)
  expect reweigh(edit config, [("a", 70), ("b", 30)]) fails :missing_arm("c")
  expect reweigh(edit config, [("a", 50), ("b", 30), ("c", 10), ("c", 10)]) fails :duplicate_arm(
    "c"
  )
  expect reweigh(edit config, [("a", 50), ("b", 30), ("c", 20), ("z", 0)]) fails :unknown_arm("z")
  expect reweigh(edit config, []) fails :missing_arm("a")
  expect config == ShopConfig.build([checkout()])
}

test "a split is found by its flag and its rule" {
  var flag = checkout()
  flag.rules.insert(0, Rule { name: "staff", when: [:staff], value: :express })
  var config = ShopConfig.build([flag])
  expect config.shares("checkout", "designs") == [("a", 50), ("b", 30), ("c", 20)]
  expect config.shares("cart", "designs") fails :unknown_flag("cart")
  expect config.reweigh("checkout", "desings", []) fails :unknown_rule("checkout", "desings")
  expect config.reweigh("checkout", "staff", []) fails :no_split("checkout", "staff")
  expect config == ShopConfig.build([flag])
}

test "an arm is added at 0%, and can only be removed at 0%, so neither moves anybody" {
  var config = twice_reweighed()
  config.add_arm("checkout", "designs", "d", :one_page)
  expect arms_of(config) == arms_of(twice_reweighed())
  expect config.shares("checkout", "designs") == [("a", 40), ("b", 40), ("c", 20), ("d", 0)]
  expect config.remove_arm("checkout", "designs", "c") fails :arm_has_share("c", 20)

  reweigh(edit config, [("a", 35), ("b", 40), ("c", 0), ("d", 25)])
  config.remove_arm("checkout", "designs", "c")
  expect config.shares("checkout", "designs") == [("a", 35), ("b", 40), ("d", 25)]
  expect arms_of(config)
    == "a 0-1999, d 2000-3999, a 4000-4999, b 5000-7999, a 8000-8499, d 8500-8999, b 9000-9999"
  expect decide_at(config, "checkout", 2000).value() == :one_page
}

test "an arm that can't be added or removed changes nothing" {
  var config = ShopConfig.build([checkout()])
  expect config.add_arm("checkout", "designs", "b", :express) fails :duplicate_arm("b")
  expect config.add_arm("cart", "designs", "d", :express) fails :unknown_flag("cart")
  expect config.remove_arm("checkout", "designs", "z") fails :unknown_arm("z")
  expect config.remove_arm("checkout", "designs", "a") fails :arm_has_share("a", 50)
  expect config.remove_arm("checkout", "staff", "a") fails :unknown_rule("checkout", "staff")
  expect config == ShopConfig.build([checkout()])
}
