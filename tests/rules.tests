import featureflags { Attempt, Rule, UnknownFlag }
import ./fixtures/shop { ShopConfig, ShopFlag, Shopper, decide }

fn checkout_for_locals() -> ShopFlag {
  ShopFlag {
    name: "checkout",
    default: :classic,
    rules: [
      Rule { name: "local staff", when: [:staff, :country("NZ")], value: :express },
      Rule { name: "locals", when: [:country("NZ")], value: :one_page },
    ],
  }
}

test "the first rule that matches wins, and later ones aren't tried" {
  decision =
    decide(ShopConfig.build([checkout_for_locals()]), "checkout", Shopper { is_staff: true })
  expect decision.value() == :express and decision.verdict.reason == :rule("local staff")
  expect decision.verdict.attempts == [Attempt { rule: "local staff", outcome: :matched }]
}

test "a rule that's passed over names the first condition that failed" {
  decision = decide(ShopConfig.build([checkout_for_locals()]), "checkout", Shopper {})
  expect decision.value() == :one_page and decision.verdict.reason == :rule("locals")
  expect decision.verdict.attempts[0].outcome == :failed_condition(Frozen.of(:staff))
}

test "a subject that no rule matches gets the default" {
  abroad = Shopper { is_staff: true, country: "FR" }
  decision = decide(ShopConfig.build([checkout_for_locals()]), "checkout", abroad)
  expect decision.value() == :classic and decision.verdict.reason == :no_rule_matched
  expect decision.verdict.attempts.size == 2
  expect decision.verdict.attempts.all(
    each => each.outcome == :failed_condition(Frozen.of(:country("NZ")))
  )
}

test "a rule with no conditions matches everyone" (shopper: Shopper) {
  flag = ShopFlag { ..checkout_for_locals(), rules: [Rule { name: "all", value: :express }] }
  expect decide(ShopConfig.build([flag]), "checkout", shopper).value() == :express
}

test "a misspelled flag is refused, and not given a default" {
  config = ShopConfig.build([checkout_for_locals()])
  expect decide(config, "chekout", Shopper {}) fails UnknownFlag { flag: "chekout" }
}

test "two flags, or two rules of a flag, can't share a name" {
  expect ShopConfig.build([checkout_for_locals(), checkout_for_locals()]) fails :duplicate_flag(
    "checkout"
  )

  var flag = checkout_for_locals()
  flag.rules[0].name = "locals"
  expect ShopConfig.build([flag]) fails :duplicate_rule("checkout", "locals")
}
