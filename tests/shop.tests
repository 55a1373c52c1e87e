// The shop that the tests decide flags for.
import featureflags { Config, Decision, Flag, Rule }
import json { Json }
import xxh

pub type Design = classic | one_page | express
pub type Condition = staff | country(Text)
pub Design is Json
pub Condition is Json

pub data Shopper { id: Int? = 1, is_staff: Bool = false, country: Text = "NZ" }

pub type ShopFlag = Flag<Design, Condition>
pub type ShopRule = Rule<Design, Condition>
pub type ShopConfig = Config<Design, Condition>
pub type ShopDecision = Decision<Design, Condition>

pub fn holds(condition: Condition, shopper: Shopper) -> Bool {
  match condition {
    :staff => shopper.is_staff
    :country(country) => shopper.country == country
  }
}

pub fn key_of(shopper: Shopper) -> Text? { shopper.id.map(id => "{id}") }

pub fn hash(bytes: [u8]) -> u64 { xxh.xxh64(bytes) }

pub fn decide(config: ShopConfig, flag: Str, shopper: Shopper) -> ShopDecision {
  config.decide(flag, shopper, holds, key_of, hash)
}

// Decides with a hash that always gives one number, so that a test can choose the bucket.
pub fn decide_with_hash(config: ShopConfig, flag: Str, hashed: u64) -> ShopDecision {
  config.decide(flag, Shopper {}, holds, key_of, _ => hashed)
}

// Which of the first `count` shoppers get this design.
pub fn ids_given(config: ShopConfig, flag: Str, design: Design, count: Int) -> Set<Int> {
  var ids = Set<Int>()
  for id in 0..count {
    if decide(config, flag, Shopper { id }).value() == design { ids.add(id) }
  }

  ids
}
