// The trial of three designs that the tests of splits share.
import featureflags { Arm, Rollout, Rule, Split }
import ./shop { Design, ShopConfig, ShopDecision, ShopFlag, Shopper, holds, key_of }

pub fn designs() -> Split<Design> {
  Split<Design>.new("designs-1", [
    Arm { name: "a", value: :classic, share: 50 },
    Arm { name: "b", value: :one_page, share: 30 },
    Arm { name: "c", value: :express, share: 20 },
  ])
}

pub fn checkout(rollout: Rollout? = none) -> ShopFlag {
  ShopFlag {
    name: "checkout",
    default: :classic,
    rules: [Rule { name: "designs", rollout, split: designs() }],
  }
}

// Decides with a hash that returns the number after the last colon, so every bucket is the key.
pub fn decide_at(config: ShopConfig, flag: Str, key: Int?) -> ShopDecision {
  config.decide(flag, Shopper { id: key }, holds, key_of, bytes => {
    bytes.cut_last(':').1?.to_u64() else panic("a key is a number")
  })
}

// The arm that gave the subject its value, if one did.
pub fn arm_in(decision: ShopDecision) -> Text? { decision.verdict.attempts.last()?.split?.arm }

// Who holds every bucket, as in "a 0-4999, b 5000-9999".
pub fn layout(split: Split<Design>) -> Text {
  var runs = List<Text>(), first = 0
  for bucket in 0..10_000 {
    name = split.owner(bucket).name
    if bucket == 9999 or split.owner(bucket + 1).name != name {
      runs.push("{name} {first}-{bucket}")
      first = bucket + 1
    }
  }

  runs.join(", ")
}
