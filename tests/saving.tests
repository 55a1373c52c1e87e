import featureflags { Config, Experiment, Flag, Layer, Percent, Prerequisite, Rollout, Rule }
import json { Json }
import ./fixtures/files { without_spaces }
import ./fixtures/shop { ShopConfig, ShopFlag }

const saved_config = without_spaces(`
  {
    "flags": [
      {"name": "cart", "default": "classic", "prerequisites": [], "rules": []},
      {
        "name": "checkout",
        "default": "classic",
        "prerequisites": [{"flag": "cart", "value": "classic"}],
        "rules": [
          {
            "name": "trial",
            "value": "express",
            "when": ["staff", {"country": "NZ"}],
            "experiment": {"layer": "pages", "name": "a"},
            "rollout": {"percent": 12.50, "salt": "arms"}
          }
        ]
      }
    ],
    "layers": [
      {
        "name": "pages",
        "salt": "pepper",
        "experiments": {
          "a": [{"first": 0, "last": 999}, {"first": 4000, "last": 4499}],
          "b": [{"first": 1000, "last": 3999}],
          "c": []
        }
      }
    ]
  }
  `)

fn grown_config() -> ShopConfig {
  var layer = Layer.new("pages", "pepper")
  layer.add("a", 10)
  layer.add("b", 30)
  layer.add("c", 0)
  layer.grow("a", 15)

  checkout = ShopFlag {
    name: "checkout",
    default: :classic,
    prerequisites: [Prerequisite { flag: "cart", value: :classic }],
    rules: [
      Rule {
        name: "trial",
        value: :express,
        when: [:staff, :country("NZ")],
        experiment: Experiment { layer: "pages", name: "a" },
        rollout: Rollout { percent: 12.5, salt: "arms" },
      },
    ],
  }

  ShopConfig.build([checkout, ShopFlag { name: "cart", default: :classic }], [layer])
}

test "the saved form keeps the buckets that each experiment grew into" {
  expect without_spaces(grown_config().to_json()) == saved_config
  expect ShopConfig.from_json(saved_config) == grown_config()
}

test "a damaged file is refused" {
  (good, bad) = each(
    (`"first":4000`, `"first":3999`),                        // Two experiments share a bucket.
    (`"first":4000,"last":4499`, `"first":999,"last":999`),  // One lists a bucket twice.
    (`"last":4499`, `"last":10000`),
    (`"last":4499`, `"last":3`),
    (`"c":[]`, `"a":[]`),
    (`12.50`, `100.01`),
    (`12.50`, `0.005`),
    (`"rollout"`, `"rolout"`),
  )

  expect saved_config.contains(good)
  expect ShopConfig.from_json(saved_config.replace(good, bad)) fails json.Error { .. }
}

test "a value or a condition of the wrong type is refused, and its flag is named" {
  (good, bad) = each((`"express"`, `"expresso"`), (`"NZ"`, `64`))
  expect ShopConfig.from_json(saved_config.replace(good, bad)) fails json.Error {
    path: "flags.checkout",
    ..,
  }
}

test "a file is checked as any configuration is" {
  expect ShopConfig.from_json(
    saved_config.replace(`"flag":"cart"`, `"flag":"checkout"`)
  ) fails :circular_prerequisites(["checkout"])
}

type Name = a | b | c | d

test "any layer reads back the same" (steps: List<(Name, Percent?)>) {
  var layer = Layer.new("pages", "pepper")
  for (name, percent) in steps {
    // A refused step is as good as any other here.
    {
      match percent {
        some(share) if layer.experiments.has(name.name) => layer.grow(name.name, share)
        some(share) => layer.add(name.name, share)
        none => layer.remove(name.name)
      }
    } catch _ {}
  }

  expect ShopConfig.from_json(ShopConfig.build([], [layer]).to_json()).layers["pages"] == layer
}

test "single buckets, gaps and both ends of a layer are loaded and saved, in any order" {
  config = ShopConfig.from_json(`
    {"flags": [], "layers": [{"name": "pages", "salt": " Été ", "experiments": {
      "A": [{"first": 9999, "last": 9999}, {"first": 2, "last": 2}, {"first": 0, "last": 0}],
      "a": [{"first": 3, "last": 3}, {"first": 4, "last": 9997}]
    }}]}
    `)

  layer = config.layers["pages"]
  owners = [0, 1, 2, 3, 4, 9997, 9998, 9999].map(bucket => layer.owner(bucket) else "-")
  expect owners.join("") == "A-Aaaa-A" and layer.salt == " Été "
  expect ShopConfig.from_json(config.to_json()) == config
}

type Nested = model(Text) | any_of(List<Nested>)
Nested is Json

test "conditions that nest are saved too" {
  rule = Rule<Bool, Nested> {
    name: "old",
    value: true,
    when: [:any_of([:model("x"), :any_of([])])],
  }

  config = Config<Bool, Nested>.build([Flag { name: "update", default: false, rules: [rule] }])
  expect Config<Bool, Nested>.from_json(config.to_json()) == config
}

test "a condition that's too deep is refused as it's saved, and never after the restart" {
  var condition = Nested.model("x")
  for depth in 1..=1000 {
    condition = :any_of([condition])
    rule = Rule<Bool, Nested> { name: "old", value: true, when: [condition] }
    config = Config<Bool, Nested>.build([Flag { name: "update", default: false, rules: [rule] }])
    file = config.to_json() catch _ {
      expect depth > 100
      return
    }

    expect Config<Bool, Nested>.from_json(file) == config
  }
}
