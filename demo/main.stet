// A shop trials two checkout designs, and stages a wallet that only works with one of them.
import featureflags { Config, Decision, Experiment, Flag, Layer, Prerequisite, Rollout, Rule }
import xxh

// One configuration has one type of value, so this has the cases of both flags.
type Value = classic | one_page | express | on | off
type Condition = staff | country(Text)
data Shopper { id: Int, country: Text = "NZ", is_staff: Bool = false }

type Shop = Config<Value, Condition>

const shopper_count = 10_000

fn holds(condition: Condition, shopper: Shopper) -> Bool {
  match condition {
    :staff => shopper.is_staff
    :country(country) => shopper.country == country
  }
}

fn decide(shop: Shop, flag: Str, shopper: Shopper) -> Decision<Value, Condition> {
  shop.decide(flag, shopper, holds, each => "{each.id}", bytes => xxh.xxh64(bytes))
}

fn trial(name: Str, value: Value) -> Rule<Value, Condition> {
  Rule { name, experiment: Experiment { layer: "designs", name }, value }
}

fn open_shop() -> Shop {
  var designs = Layer.new("designs", salt: "designs-1")
  designs.add("one-page", 20)
  designs.add("express", 30)

  checkout = Flag<Value, Condition> {
    name: "checkout",
    default: :classic,
    rules: [
      Rule { name: "staff", when: [:staff], value: :express },
      trial("one-page", :one_page),
      trial("express", :express),
    ],
  }

  ramp = Rollout { percent: 10, salt: "wallet-1" }
  wallet = Flag<Value, Condition> {
    name: "wallet",
    default: :off,
    prerequisites: [Prerequisite { flag: "checkout", value: :express }],
    rules: [Rule { name: "ramp", when: [:country("NZ")], rollout: ramp, value: :on }],
  }

  Shop.build([checkout, wallet], [designs])
}

fn shoppers_with(shop: Shop, flag: Str, value: Value) -> Set<Int> {
  var ids = Set<Int>()
  for id in 0..shopper_count {
    if decide(shop, flag, Shopper { id }).value() == value { ids.add(id) }
  }

  ids
}

fn report(change: Str, before: Set<Int>, after: Set<Int>) {
  dropped = before.difference(after).size
  Console.print("{change}: from {before.size} shoppers to {after.size}, with {dropped} dropped")
}

fn main() {
  var shop = open_shop()
  for id in [7, 10] {
    Console.print("Shopper {id}:\n{decide(shop, "wallet", Shopper { id })}\n")
  }

  had_wallet = shoppers_with(shop, "wallet", :on)
  shop.widen("wallet", "ramp", 50)
  report("The wallet widens to 50%", had_wallet, shoppers_with(shop, "wallet", :on))

  had_one_page = shoppers_with(shop, "checkout", :one_page)
  shop.grow("designs", "one-page", 40)
  report("One-page grows to 40%", had_one_page, shoppers_with(shop, "checkout", :one_page))

  shop.grow("designs", "express", 70) catch e { Console.print("Express can't grow to 70%: {e}") }
}
