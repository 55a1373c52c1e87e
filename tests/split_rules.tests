import featureflags { Attempt, Prerequisite, Rollout, Rule, SplitBucket }
import ./fixtures/designs { arm_in, checkout, decide_at }
import ./fixtures/shop { Design, ShopConfig, ShopFlag, Shopper, decide, holds, key_of }

test "a subject gets the value of the arm that holds its split bucket" {
  (key, arm, value) = each(
    (0, "a", Design.classic),
    (4999, "a", Design.classic),
    (5000, "b", Design.one_page),
    (7999, "b", Design.one_page),
    (8000, "c", Design.express),
    (9999, "c", Design.express),
  )

  decision = decide_at(ShopConfig.build([checkout()]), "checkout", key)
  expect decision.value() == value and decision.verdict.reason == :rule("designs")
  expect decision.verdict.attempts
    == [Attempt { rule: "designs", outcome: :matched, split: SplitBucket { bucket: key, arm } }]
}

test "a match is explained down to its arm" {
  config = ShopConfig.build([checkout(Rollout { percent: 75, salt: "checkout-1" })])
  expect "{decide(config, "checkout", Shopper { id: 7 })}" == """
    checkout is classic by rule "designs"
      rule "designs": matched; rollout bucket 5120, where 75.00% takes those below 7500; split bucket 4264 belongs to arm a
    """
}

test "what's hashed for a split never changes, since that would move every subject" {
  config = ShopConfig.build([checkout()])
  decision = config.decide("checkout", Shopper { id: 42 }, holds, key_of, bytes => {
    if bytes == "split:9:designs-1:42".bytes { 19_999 } else { 0 }
  })

  expect arm_in(decision) == "c"
}

test "a subject with no key is kept out of a split, but later rules still reach it" {
  var flag = checkout()
  expect "{decide_at(ShopConfig.build([flag]), "checkout", none)}" == """
    checkout is classic by default, as no rule matched
      rule "designs": the subject has no key
    """

  flag.rules.push(Rule { name: "the rest", value: :express })
  expect decide_at(ShopConfig.build([flag]), "checkout", none).value() == :express
}

test "a subject that a condition or the rollout keeps out has no arm" {
  var flag = checkout(Rollout { percent: 50, salt: "checkout-1" })
  outside = decide_at(ShopConfig.build([flag]), "checkout", 5000)
  expect outside.value() == :classic and arm_in(outside) is none

  flag.rules[0].when = [:staff]
  expect decide_at(ShopConfig.build([flag]), "checkout", none).verdict.attempts
    == [Attempt { rule: "designs", outcome: :failed_condition(Frozen.of(:staff)) }]
}

test "a prerequisite sees the arm's value" {
  wallet = ShopFlag {
    name: "wallet",
    default: :classic,
    prerequisites: [Prerequisite { flag: "checkout", value: :one_page }],
    rules: [Rule { name: "everyone", value: :express }],
  }

  config = ShopConfig.build([wallet, checkout()])
  expect decide_at(config, "wallet", 5000).value() == :express
  expect decide_at(config, "wallet", 8000).verdict.reason == :unmet_prerequisite("checkout")
}

test "widening takes more subjects in, and each keeps its arm" {
  var config = ShopConfig.build([checkout(Rollout { percent: 15, salt: "checkout-1" })])
  before = List.filled_by(100_000, id => arm_in(decide(config, "checkout", Shopper { id })))
  config.widen("checkout", "designs", 30)
  after = List.filled_by(100_000, id => arm_in(decide(config, "checkout", Shopper { id })))

  expect ["a", "b", "c"].map(name => before.count(arm => arm == name)) == [7498, 4637, 3077]
  expect ["a", "b", "c"].map(name => after.count(arm => arm == name)) == [15_056, 9200, 6086]
  for id, arm in before { expect arm is none or after[id] == arm }
}

test "a rule needs a value or a split, and can't have both" {
  var flag = checkout()
  flag.rules[0].value = :express
  expect ShopConfig.build([flag]) fails :value_and_split("checkout", "designs")

  flag.rules[0] = Rule { name: "designs" }
  expect ShopConfig.build([flag]) fails :no_value_or_split("checkout", "designs")
}
