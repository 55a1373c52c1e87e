// A program that saves a configuration with an experiment and a split, loads it, and decides.
import json { Json }
import xxh
import acme/featureflags { Arm, Config, Experiment, Flag, Layer, Rule, Split }

type Design = classic | one_page | express
type Condition = staff | country(Text)
data Shopper { id: Int, country: Text, is_staff: Bool = false }

Design is Json { is_saved = true }
Condition is Json { is_saved = true }

fn holds(condition: Condition, shopper: Shopper) -> Bool {
  match condition {
    :staff => shopper.is_staff
    :country(country) => shopper.country == country
  }
}

fn main() {
  var pages = Layer.new("pages", salt: "pages-1")
  pages.add("fast-lane", 60)

  designs = Split<Design>.new("designs-1", [
    Arm { name: "a", value: :classic, share: 50 },
    Arm { name: "b", value: :one_page, share: 50 },
  ])

  trial = Experiment { layer: "pages", name: "fast-lane" }
  checkout = Flag<Design, Condition> {
    name: "checkout",
    default: :classic,
    rules: [Rule { name: "trial", experiment: trial, split: designs }],
  }

  file = Config<Design, Condition>.build([checkout], [pages]).to_json()
  config = Config<Design, Condition>.from_json(file)

  ann = Shopper { id: 7, country: "NZ" }
  decision = config.decide("checkout", ann, holds, each => "{each.id}", bytes => xxh.xxh64(bytes))
  Console.print("{decision}")
  Console.print(file)
}
