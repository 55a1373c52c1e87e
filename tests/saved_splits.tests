import featureflags { Split }
import json { Json }
import ./designs { designs, layout }
import ./shop { Design }

data Holder is Json { split: Split<Design> }

fn load(split: Str) -> Split<Design> { json.decode_strict<Holder>("\{\"split\":{split}}").split }

const saved = without_spaces(`
  {
    "salt": "designs-1",
    "arms": [
      {"name": "a", "value": "classic", "buckets": [{"first": 0, "last": 4999}]},
      {"name": "b", "value": "one_page", "buckets": [{"first": 5000, "last": 7999}]},
      {"name": "c", "value": "express", "buckets": [{"first": 8000, "last": 9999}]}
    ]
  }
  `)

fn without_spaces(text: Str) -> Text { text.words().list().join("") }

test "a split is saved with the buckets that each arm holds" {
  expect json.encode(Holder { split: designs() }) == "\{\"split\":{saved}}"
  expect load(saved) == designs()
}

test "an arm's buckets may be listed in any order and any pieces, and they give its share" {
  split = load(`
    {"salt": "s", "arms": [
      {"name": "idle", "value": "classic", "buckets": []},
      {"name": "a", "value": "classic", "buckets": [{"first": 9999, "last": 9999}, {"first": 0, "last": 0}]},
      {"name": "b", "value": "express", "buckets": [{"first": 7, "last": 9998}, {"first": 1, "last": 6}]}
    ]}
    `)

  expect layout(split) == "a 0-0, b 1-9998, a 9999-9999"
  expect split.arms.map(arm => arm.share) == [0, 0.02, 99.98]
  expect json.decode_strict<Holder>(json.encode(Holder { split })).split == split
}

test "a split that leaves a bucket out, or lists a bucket or an arm twice, is refused" {
  (good, bad) = each(
    (`"last":9999`, `"last":9998`),
    (`"first":0`, `"first":1`),
    (`"first":5000`, `"first":5001`),
    (`"first":5000`, `"first":4999`),
    (`"first":5000,"last":7999`, `"first":4999,"last":7998`),  // The total is still right.
    (`"last":4999}`, `"last":4999},{"first":7,"last":7}`),
    (`"name":"c"`, `"name":"a"`),
  )

  expect saved.contains(good)
  expect load(saved.replace(good, bad)) fails json.Error {
    reason: "must list each bucket exactly once, and no arm twice",
    ..,
  }
}

test "a split with no arms, a bucket that doesn't exist or an unknown field is refused" {
  expect load(`{"salt":"s","arms":[]}`) fails json.Error { .. }
  expect load(saved.replace(`"last":9999`, `"last":10000`)) fails json.Error { .. }
  expect load(saved.replace(`"name":"a"`, `"name":"a","share":70`)) fails json.Error { .. }
}
