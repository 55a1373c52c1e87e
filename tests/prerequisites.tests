import featureflags { Prerequisite, Rule }
import ./fixtures/shop { Condition, ShopConfig, ShopFlag, Shopper, decide }

// A flag that's :express if the subject meets `when`, and all that it needs are :express too.
fn needing(name: Str, needs: [Text], take when: List<Condition> = []) -> ShopFlag {
  ShopFlag {
    name,
    default: :classic,
    prerequisites: needs.map(flag => Prerequisite { flag, value: :express }),
    rules: [Rule { name: "on", when, value: :express }],
  }
}

// Each flag is listed before those that it needs, so that the order can't be what makes it work.
fn wallet_config() -> ShopConfig {
  ShopConfig.build([
    needing("wallet", ["cart", "payments"]),
    needing("cart", []),
    needing("payments", ["ledger"]),
    needing("ledger", [], [:staff]),
    needing("unrelated", []),
  ])
}

test "a flag whose prerequisites are met goes on to its rules" {
  decision = decide(wallet_config(), "wallet", Shopper { is_staff: true })
  expect decision.value() == :express and decision.verdict.reason == :rule("on")
  expect decision.verdict.prerequisites.map(check => check.flag) == ["cart", "payments"]
  expect decision.upstream.keys() == ["cart", "ledger", "payments"]
}

test "an unmet prerequisite gives the default, and can be followed to its cause" {
  decision = decide(wallet_config(), "wallet", Shopper {})
  expect decision.value() == :classic and decision.verdict.attempts.is_empty()
  expect decision.verdict.reason == :unmet_prerequisite("payments")
  expect decision.verdict.prerequisites.map(check => check.is_met()) == [true, false]
  expect decision.upstream["payments"].reason == :unmet_prerequisite("ledger")
  expect decision.upstream["ledger"].attempts[0].outcome == :failed_condition(Frozen.of(:staff))
}

test "another flag's default can meet a prerequisite" {
  var banner = needing("banner", [])
  banner.prerequisites = [Prerequisite { flag: "ledger", value: :classic }]
  config = ShopConfig.build([banner, needing("ledger", [], [:staff])])
  expect decide(config, "banner", Shopper {}).value() == :express
  expect decide(config, "banner", Shopper { is_staff: true }).value() == :classic
}

test "a missing prerequisite is rejected" {
  expect ShopConfig.build([needing("wallet", ["cart"])]) fails :missing_prerequisite(
    "wallet",
    "cart",
  )
}

test "a circle is rejected, and only its own flags are named" {
  expect ShopConfig.build([needing("a", ["a"])]) fails :circular_prerequisites(["a"])

  flags = [needing("outside", ["a"]), needing("a", ["b"]), needing("b", ["c"]), needing("c", ["a"])]
  _ = ShopConfig.build(flags) catch e {
    expect "{e}" == "prerequisites form a circle: a needs b needs c needs a"
    return
  }

  expect false
}

test "of all the ways that three flags can need each other, just those with no circle are built" {
  names: List<Text> = ["a", "b", "c"]
  var built = 0
  for edges in 0..512 {
    flags = List.filled_by(3, from => {
      needing(names[from], names.filter(to => ((edges >> (from * 3 + to[0] - 'a')) & 1) == 1))
    })

    config = ShopConfig.build(flags) catch :circular_prerequisites(_) { continue }
    expect names.all(name => decide(config, name, Shopper {}).value() == :express)
    built += 1
  }

  // That's how many directed acyclic graphs there are on three labeled nodes.
  expect built == 25
}

// There are over 10^40 paths from the last flag to the first.
test "a flag that's needed along many paths is decided once" {
  var flags: List<ShopFlag> = [needing("0", []), needing("1", [])]
  for n in 2..=200 { flags.push(needing("{n}", ["{n - 1}", "{n - 2}"])) }

  decision = decide(ShopConfig.build(flags), "200", Shopper {})
  expect decision.value() == :express and decision.upstream.size == 200
}
