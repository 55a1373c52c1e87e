// The shop that the tests decide flags for.
import featureflags { Config, Decision, Flag, Rule }

pub type Design = classic | one_page | express
pub type Condition = staff | country(Text)
pub data Shopper { is_staff: Bool = false, country: Text = "NZ" }

pub type ShopFlag = Flag<Design, Condition>
pub type ShopRule = Rule<Design, Condition>
pub type ShopConfig = Config<Design, Condition>
pub type ShopDecision = Decision<Design, Condition>

pub fn holds(condition: Condition, shopper: Shopper) -> Bool {
  match condition {
    :staff => shopper.is_staff
    :country(country) => shopper.country == country
  }
}

pub fn decide(config: ShopConfig, flag: Str, shopper: Shopper) -> ShopDecision {
  config.decide(flag, shopper, holds)
}
