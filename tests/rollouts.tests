import featureflags { Percent, Rollout, RolloutBucket, Rule }
import ./fixtures/shop {
  ShopConfig, ShopFlag, ShopRule, Shopper, decide, decide_with_hash, holds, ids_given, key_of,
}

fn rolled_out(percent: Percent, salt: Str = "spring") -> ShopConfig {
  ShopConfig.build([
    ShopFlag {
      name: "checkout",
      default: :classic,
      rules: [
        Rule { name: "staff", when: [:staff], value: :express },
        Rule { name: "ramp", rollout: Rollout { percent, salt }, value: :one_page },
      ],
    },
  ])
}

fn is_in(percent: Percent, hashed: u64) -> Bool {
  decide_with_hash(rolled_out(percent), "checkout", hashed).value() == :one_page
}

test "a rollout has exactly its share of the buckets, from the lowest up" {
  expect not is_in(0, 0)
  expect is_in(0.01, 0) and not is_in(0.01, 1)
  expect is_in(25, 2499) and not is_in(25, 2500)
  expect not is_in(99.99, 9999) and is_in(100, 9999)
  expect is_in(0.01, 10_000) and is_in(100, u64.max_value())
}

test "a decision names the bucket, whether or not the subject is in" {
  inside = decide_with_hash(rolled_out(25), "checkout", 70_123).verdict.attempts[1]
  expect inside.outcome == :matched and inside.rollout == RolloutBucket { bucket: 123, percent: 25 }

  outside = decide_with_hash(rolled_out(1), "checkout", 123).verdict.attempts[1]
  expect outside.outcome == :outside_rollout
  expect outside.rollout == RolloutBucket { bucket: 123, percent: 1 }
}

test "what's hashed never changes, since that would move every subject" {
  decision = rolled_out(0.01).decide("checkout", Shopper { id: 42 }, holds, key_of, bytes => {
    if bytes == "rollout:6:spring:42".bytes { 0 } else { 1 }
  })

  expect decision.value() == :one_page
}

test "a subject with no key is in no rollout, but other rules still reach it" {
  decision = decide(rolled_out(100), "checkout", Shopper { id: none })
  expect decision.value() == :classic and decision.verdict.attempts[1].outcome == :no_key
  expect decide(rolled_out(100), "checkout", Shopper { id: none, is_staff: true }).value()
    == :express
}

test "widening keeps everyone, and reaches about the share that was asked for" {
  var config = rolled_out(0), before = Set<Int>()
  stages: List<Percent> = [1, 10, 10, 50, 100]
  for percent in stages {
    config.widen("checkout", "ramp", percent)
    after = ids_given(config, "checkout", :one_page, 10_000)
    expect after.has_all(before) and (after.size - percent.units).abs() <= percent.units.isqrt() * 3
    before = after
  }

  expect before.size == 10_000
}

test "rollouts with different salts are independent" {
  spring = ids_given(rolled_out(50, "spring"), "checkout", :one_page, 10_000)
  autumn = ids_given(rolled_out(50, "autumn"), "checkout", :one_page, 10_000)
  expect 2350 <= spring.intersection(autumn).size <= 2650
}

test "a widening that's refused changes nothing" {
  var config = rolled_out(25)
  expect config.widen("checkout", "ramp", 24.99) fails :would_narrow(25, 24.99)
  expect config.widen("search", "ramp", 50) fails :unknown_flag("search")
  expect config.widen("checkout", "rump", 50) fails :unknown_rule("checkout", "rump")
  expect config.widen("checkout", "staff", 50) fails :no_rollout("checkout", "staff")
  expect config == rolled_out(25)
}

// Two flags that have the same two rules, each with a rollout for one country.
fn by_country(checkout_in_nz: Percent) -> ShopConfig {
  countries: List<Text> = ["FR", "NZ"]
  rules = countries.map(name => ShopRule {
    name,
    when: [:country(name)],
    rollout: Rollout { percent: 10, salt: "spring" },
    value: :one_page,
  })

  var checkout = ShopFlag { name: "checkout", default: :classic, rules }
  checkout.rules[1].rollout = Rollout { percent: checkout_in_nz, salt: "spring" }
  ShopConfig.build([ShopFlag { name: "cart", default: :classic, rules }, checkout])
}

test "widening changes one percentage, so a rollout for one country stays there" {
  var config = by_country(10)
  config.widen("checkout", "NZ", 100)
  expect config == by_country(100)
  expect decide(config, "checkout", Shopper { country: "NZ" }).value() == :one_page
  expect decide(config, "checkout", Shopper { country: "JP" }).value() == :classic
}
