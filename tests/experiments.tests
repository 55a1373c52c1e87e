import featureflags { Attempt, Experiment, Layer, LayerBucket, Rollout, Rule }
import ./fixtures/shop {
  ShopConfig, Shopper, decide, decide_with_hash, holds, ids_given, key_of, trial,
}

const cart_experiment = Experiment { layer: "pages", name: "cart" }
const search_experiment = Experiment { layer: "pages", name: "search" }

fn cart_and_search() -> Layer {
  var layer = Layer.new("pages", "pepper")
  layer.add("cart", 20)
  layer.add("search", 30)
  layer
}

fn two_trials() -> ShopConfig {
  ShopConfig.build(
    [trial("cart", cart_experiment), trial("search", search_experiment)],
    [cart_and_search()],
  )
}

test "a decision names the layer's bucket, and who held it" {
  inside = decide_with_hash(two_trials(), "cart", 1999).verdict.attempts[0]
  expect inside.outcome == :matched
  expect inside.layer == LayerBucket { layer: "pages", bucket: 1999, owner: "cart" }

  outside = decide_with_hash(two_trials(), "cart", 2000).verdict.attempts[0]
  expect outside.outcome == :outside_experiment("cart")
  expect outside.layer == LayerBucket { layer: "pages", bucket: 2000, owner: "search" }

  free = decide_with_hash(two_trials(), "cart", 5000).verdict.attempts[0]
  expect free.outcome == :outside_experiment("cart")
  expect free.layer == LayerBucket { layer: "pages", bucket: 5000, owner: none }
}

test "what's hashed for a layer never changes, since that would move every subject" {
  decision = two_trials().decide("cart", Shopper { id: 42 }, holds, key_of, bytes => {
    if bytes == "layer:6:pepper:42".bytes { 0 } else { 9999 }
  })

  expect decision.value() == :express
}

test "a subject with no key is in no experiment" {
  decision = decide(two_trials(), "cart", Shopper { id: none })
  expect decision.value() == :classic and decision.verdict.attempts[0].outcome == :no_key
}

test "a rule reports a condition before a missing key, and its experiment before its rollout" {
  var flag = trial("cart", cart_experiment)
  flag.rules[0].when = [:country("NZ"), :staff]
  flag.rules[0].rollout = Rollout { percent: 0, salt: "arms" }
  config = ShopConfig.build([flag], [cart_and_search()])

  stranger = decide(config, "cart", Shopper { id: none, country: "FR" }).verdict
  expect stranger.attempts
    == [Attempt { rule: "trial", outcome: :failed_condition(Frozen.of(:country("NZ"))) }]

  staff = config.decide("cart", Shopper { is_staff: true }, holds, key_of, _ => 5000).verdict
  layer = LayerBucket { layer: "pages", bucket: 5000, owner: none }
  expect staff.attempts == [Attempt { rule: "trial", outcome: :outside_experiment("cart"), layer }]
}

test "experiments that grow keep their subjects, and never share one" {
  var config = two_trials()
  cart_before = ids_given(config, "cart", :express, 5000)
  search_before = ids_given(config, "search", :express, 5000)
  expect 900 <= cart_before.size <= 1100 and 1400 <= search_before.size <= 1600

  config.grow("pages", "cart", 45)
  config.grow("pages", "search", 55)
  cart = ids_given(config, "cart", :express, 5000)
  search = ids_given(config, "search", :express, 5000)
  expect cart.has_all(cart_before) and search.has_all(search_before)
  expect not cart.has_any(search) and cart.size + search.size == 5000
}

test "a rollout splits an experiment into arms, even with the layer's salt, and growth moves nobody" {
  var flag = trial("cart", cart_experiment)
  half = Rollout { percent: 50, salt: "pepper" }
  flag.rules.insert(0, Rule { ..flag.rules[0], name: "half", rollout: half, value: :one_page })

  var config = ShopConfig.build([flag], [cart_and_search()])
  one_page = ids_given(config, "cart", :one_page, 5000)
  express = ids_given(config, "cart", :express, 5000)
  expect 430 <= one_page.size <= 570 and 430 <= express.size <= 570

  config.grow("pages", "cart", 70)
  expect ids_given(config, "cart", :one_page, 5000).has_all(one_page)
  expect ids_given(config, "cart", :express, 5000).has_all(express)
}

test "growth changes one experiment, and not its namesake in another layer" {
  var emails = Layer.new("emails", "salt"), grown = cart_and_search()
  emails.add("cart", 20)
  grown.grow("cart", 45)

  var config = ShopConfig.build([trial("cart", cart_experiment)], [emails, cart_and_search()])
  config.grow("pages", "cart", 45)
  expect config == ShopConfig.build([trial("cart", cart_experiment)], [emails, grown])
}

test "growth that's refused changes nothing" {
  var config = two_trials()
  expect config.grow("pages", "cart", 71) fails :not_enough_room(51, 50)
  expect config.grow("emails", "cart", 21) fails :unknown_layer("emails")
  expect config == two_trials()
}

test "a missing experiment, a missing layer and a repeated layer are rejected" {
  menu = trial("menu", Experiment { layer: "pages", name: "menu" })
  expect ShopConfig.build([menu], [cart_and_search()]) fails :missing_experiment(
    "menu",
    "pages",
    "menu",
  )

  cart = trial("cart", cart_experiment)
  expect ShopConfig.build([cart]) fails :missing_experiment("cart", "pages", "cart")
  expect ShopConfig.build([], [cart_and_search(), cart_and_search()]) fails :duplicate_layer(
    "pages"
  )
}
