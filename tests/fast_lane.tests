// The configuration of README.md's first example, after its widening, which the tests of pins
// share.
import featureflags { Experiment, Layer, Percent, Rollout, Rule }
import ./shop { ShopConfig, ShopFlag }

pub const fast_lane = Experiment { layer: "pages", name: "fast-lane" }

pub fn pages(percent: Percent = 20) -> Layer {
  var layer = Layer.new("pages", salt: "pages-1")
  layer.add("fast-lane", percent)
  layer
}

// Key 7 has bucket 5425 in that layer, and key 9 has 2383. Here "search" holds them both.
pub fn pages_with_search() -> Layer {
  var layer = pages()
  layer.add("search", 50)
  layer
}

pub fn shop_with(layers: [Layer]) -> ShopConfig {
  ramp = Rollout { percent: 75, salt: "checkout-1" }
  checkout = ShopFlag {
    name: "checkout",
    default: :classic,
    rules: [
      Rule { name: "staff", when: [:staff], value: :express },
      Rule { name: "trial", experiment: fast_lane, value: :express },
      Rule { name: "ramp", when: [:country("NZ")], rollout: ramp, value: :one_page },
    ],
  }

  ShopConfig.build([checkout], layers)
}
