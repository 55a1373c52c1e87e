// The user's own values and conditions, on their way to a file and back.
import featureflags { Arm, Config, Flag, Prerequisite, Rule, Split }
import json { Json, RawJson, Tree }

fn raw(text: Str) -> RawJson { RawJson.read_json(text) else panic("a test's JSON is valid") }

fn json_given(config: Config<RawJson, Int>, flag: Str) -> Text {
  copy config.decide(flag, 0, (_, _) => true, _ => none, _ => 0).value().text()
}

test "a prerequisite on a JSON value is still met after a restart" {
  limits = raw(`{"rate":1}`)
  config = Config<RawJson, Int>.build([
    Flag { name: "limits", default: limits },
    Flag {
      name: "api",
      default: raw("false"),
      prerequisites: [Prerequisite { flag: "limits", value: limits }],
      rules: [Rule { name: "everyone", value: raw("true") }],
    },
  ])

  expect json_given(config, "api") == "true"
  expect json_given(Config<RawJson, Int>.from_json(config.to_json()), "api") == "true"
}

fn one_arm<T: Owned + Copy>(value: T) -> Split<T> {
  Split<T>.new("salt", [Arm { name: "only", value, share: 100 }])
}

// A flag that has `value` in every place where one can go, and another that needs it.
fn saved_everywhere<T: Owned + Copy>(value: T) -> Config<T, T> {
  Config<T, T>.build([
    Flag { name: "limits", default: value },
    Flag {
      name: "api",
      default: value,
      prerequisites: [Prerequisite { flag: "limits", value }],
      rules: [
        Rule { name: "some", when: [value], value },
        Rule { name: "rest", split: one_arm(value) },
      ],
    },
  ])
}

test "any JSON comes back the same from every place, however the file is laid out" (
  sample: json.Sample,
) {
  config = saved_everywhere(json.encode_raw(sample.tree()))
  file = config.to_json()
  for layout in [file, raw(file).json(), json.pretty(raw(file).json(), "\t")] {
    expect Config<RawJson, RawJson>.from_json(layout) == config
  }
}

data Limits is Json { rate: Int, burst: Int = 0 }

// What an operator is told about a file, if it's refused.
fn complaint(file: Str) -> Text? {
  _ = Config<Limits, Limits>.from_json(file) catch e { return "{e}" }
  none
}

test "a value that lacks a field is reported with its flag and that field" {
  expect complaint(`{"flags":[{"name":"api","default":{}}]}`)
    == `"flags.api": has a value that can't be read: "rate": is needed`
}

test "whatever is wrong with a value or a condition, the flag and the fault are both printed" (
  sample: json.Sample,
) {
  tried =
    each(json.encode(sample.tree()), `{}`, `{"rate":"x"}`, `{"rate":1,"brust":2}`, `{"rate":2}`)
  (kind, place) = each(
    ("value", `"default":TRIED`),
    ("value", `"default":GOOD,"prerequisites":[{"flag":"limits","value":TRIED}]`),
    ("value", `"default":GOOD,"rules":[{"name":"some","value":TRIED}]`),
    (
      "value",
      `"default":GOOD,"rules":[{"name":"some","value":null,"split":{"salt":"s","arms":[ARM]}}]`,
    ),
    ("condition", `"default":GOOD,"rules":[{"name":"some","value":GOOD,"when":[GOOD,TRIED]}]`),
  )

  file = `{"flags":[{"name":"limits","default":GOOD},{"name":"api",PLACE}]}`
    .replace("PLACE", place)
    .replace("ARM", `{"name":"a","value":TRIED,"buckets":[{"first":0,"last":9999}]}`)
    .replace("GOOD", `{"rate":1}`)
    .replace("TRIED", tried)
  _ = json.decode_strict<Limits>(tried) catch fault {
    expect complaint(file) == "\"flags.api\": has a {kind} that can't be read: {fault}"
    return
  }

  expect complaint(file) is none
}

fn nested(take tree: Tree, depth: Int) -> Tree {
  var deep = tree
  for _ in 0..depth { deep = :list([deep]) }
  deep
}

test "a value that's too deep to load, or that repeats a name, is refused as it's saved" {
  expect saved_everywhere(nested(:null, 101)).to_json() fails
  expect saved_everywhere(raw(`{"rate":1,"rate":2}`)).to_json() fails
}

test "an arm's value that couldn't be loaded is refused as it's saved" {
  rule = Rule<RawJson, Int> { name: "trial", split: one_arm(raw(`{"rate":1,"rate":2}`)) }
  config = Config<RawJson, Int>.build([Flag { name: "api", default: raw("0"), rules: [rule] }])
  expect config.to_json() fails json.Error { path: "flags.api", .. }
}

fn expect_saved_only_if_it_loads<T: Owned + Copy + Equal + Json>(value: T) {
  is_readable = {
    _ = json.decode_strict<T>(json.encode_deep(value))
    true
  } catch _ {
    false
  }

  rule = Rule<Int, T> { name: "some", when: [value], value: 1 }
  as_condition = Config<Int, T>.build([Flag { name: "api", default: 0, rules: [rule] }])
  as_value = Config<T, Int>.build([Flag { name: "api", default: value }])
  expect_loads_or_is_refused(as_condition, is_readable)
  expect_loads_or_is_refused(as_value, is_readable)
}

fn expect_loads_or_is_refused<Value: Owned + Copy + Equal + Json, Condition: Owned + Copy + Equal + Json>(
  config: Config<Value, Condition>,
  is_readable: Bool,
) {
  file = config.to_json() catch _ {
    expect not is_readable
    return
  }

  expect Config<Value, Condition>.from_json(file) == config
}

type Depth = Int where 0 <= it <= 120

test "whatever is saved can be loaded, and only what can't be is refused" (
  sample: json.Sample,
  depth: Depth,
  names: (Bool, Bool),
) {
  expect_saved_only_if_it_loads(nested(sample.tree(), depth))

  // Half of these repeat a name.
  object = "\{\"{names.0}\":{json.encode(sample.tree())},\"{names.1}\":0}"
  expect_saved_only_if_it_loads(raw("[".repeat(depth) + object + "]".repeat(depth)))
}
