// Edits by hand to the file of a configuration that has both a layer and a split.
import featureflags { Arm, Rule, Split }
import ./fixtures/fast_lane { fast_lane, pages }
import ./fixtures/files { without_spaces }
import ./fixtures/shop { Design, ShopConfig, ShopFlag, refusal }

fn saved_file() -> Text {
  split = Split<Design>.new("designs-1", [
    Arm { name: "a", value: :classic, share: 50 },
    Arm { name: "b", value: :one_page, share: 50 },
  ])

  checkout = ShopFlag {
    name: "checkout",
    default: :classic,
    rules: [Rule { name: "trial", experiment: fast_lane, split }],
  }

  ShopConfig.build([checkout], [pages(60)]).to_json()
}

fn edited_file(before: Str, after: Str) -> Text {
  file = without_spaces(saved_file())
  expect file.count(before) == 1
  file.replace(before, after)
}

const fast_lane_spans = `"fast-lane":[{"first":0,"last":5999}]`

test "an experiment's spans may be in any order, and are saved again as one" {
  file =
    edited_file(fast_lane_spans, `"fast-lane":[{"first":3000,"last":5999},{"first":0,"last":2999}]`)

  expect ShopConfig.from_json(file).to_json() == saved_file()
}

test "a layer whose experiments share a bucket is refused in these words" {
  file = edited_file(fast_lane_spans, fast_lane_spans + `,"search":[{"first":5999,"last":6999}]`)
  expect refusal(() => { _ = ShopConfig.from_json(file) })
    == `"layers[0]": must list each bucket at most once, and pin a key only once, `
      + `to an experiment that it has`
}

test "a split that leaves out its last bucket is refused in these words" {
  file = edited_file(`{"first":5000,"last":9999}`, `{"first":5000,"last":9998}`)
  expect refusal(() => { _ = ShopConfig.from_json(file) })
    == `"flags[0].rules[0].split": must list each bucket exactly once, and no arm twice`
}
