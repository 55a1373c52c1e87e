import featureflags { Arm, Config, Flag, Rule, Split }
import json { Json }
import ./fixtures/designs { checkout, designs, layout }
import ./fixtures/files { without_spaces }
import ./fixtures/shop { Design, ShopConfig }

data Holder is Json { split: Split<Design> }

fn load(split: Str) -> Split<Design> { json.decode_strict<Holder>("\{\"split\":{split}}").split }

const saved_split = without_spaces(`
  {
    "salt": "designs-1",
    "arms": [
      {"name": "a", "value": "classic", "buckets": [{"first": 0, "last": 4999}]},
      {"name": "b", "value": "one_page", "buckets": [{"first": 5000, "last": 7999}]},
      {"name": "c", "value": "express", "buckets": [{"first": 8000, "last": 9999}]}
    ]
  }
  `)

test "a split is saved with the buckets that each arm holds" {
  expect json.encode(Holder { split: designs() }) == "\{\"split\":{saved_split}}"
  expect load(saved_split) == designs()
}

test "an arm's buckets may be listed in any order and any pieces, and they give its share" {
  split = load(`
    {"salt": "s", "arms": [
      {"name": "idle", "value": "classic", "buckets": []},
      {"name": "a", "value": "classic", "buckets": [{"first": 9999, "last": 9999}, {"first": 0, "last": 0}]},
      {"name": "b", "value": "express", "buckets": [{"first": 7, "last": 9998}, {"first": 1, "last": 6}]}
    ]}
    `)

  expect layout(split) == "a 0-0, b 1-9998, a 9999-9999"
  expect split.arms.map(arm => arm.share) == [0, 0.02, 99.98]
  expect json.decode_strict<Holder>(json.encode(Holder { split })).split == split
}

test "a split that leaves a bucket out, or lists a bucket or an arm twice, is refused" {
  (good, bad) = each(
    (`"last":9999`, `"last":9998`),
    (`"first":0`, `"first":1`),
    (`"first":5000`, `"first":5001`),
    (`"first":5000`, `"first":4999`),
    (`"first":5000,"last":7999`, `"first":4999,"last":7998`),  // The total is still right.
    (`"last":4999}`, `"last":4999},{"first":7,"last":7}`),
    (`"name":"c"`, `"name":"a"`),
  )

  expect saved_split.contains(good)
  expect load(saved_split.replace(good, bad)) fails json.Error {
    reason: "must list each bucket exactly once, and no arm twice",
    ..,
  }
}

test "a split with no arms, a bucket that doesn't exist or an unknown field is refused" {
  expect load(`{"salt":"s","arms":[]}`) fails json.Error { .. }
  expect load(saved_split.replace(`"last":9999`, `"last":10000`)) fails json.Error { .. }
  expect load(saved_split.replace(`"name":"a"`, `"name":"a","share":70`)) fails json.Error { .. }
}

const file = `{"flags":[{"name":"checkout","default":"classic","prerequisites":[],"rules":[`
  + `{"name":"designs","value":null,"when":[],"split":`
  + saved_split
  + `}]}],"layers":[]}`

test "a configuration is saved with its splits" {
  expect without_spaces(ShopConfig.build([checkout()]).to_json()) == file
  expect ShopConfig.from_json(file) == ShopConfig.build([checkout()])
}

test "a file is refused if bucket 9999 has no arm, or a rule has a value beside its split" {
  expect ShopConfig.from_json(file.replace("9999", "9998")) fails json.Error {
    path: "flags[0].rules[0].split",
    ..,
  }

  expect ShopConfig.from_json(file.replace("null", `"express"`)) fails :value_and_split(
    "checkout",
    "designs",
  )
}

test "null is still a value, for a rule and for an arm" {
  split = Split<Int?>.new("s", [Arm { name: "no limit", value: none, share: 100 }])
  config = Config<Int?, Int>.build([
    Flag {
      name: "limit",
      default: 5,
      rules: [Rule { name: "staff", when: [1], value: some(none) }, Rule { name: "trial", split }],
    },
  ])

  expect Config<Int?, Int>.from_json(config.to_json()) == config
}
