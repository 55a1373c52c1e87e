// The user's own values and conditions, on their way to a file and back.
import featureflags { Config, Flag, Prerequisite, Rule }
import json { Json, RawJson }

fn raw(text: Str) -> RawJson { RawJson.read_json(text) else panic("a test's JSON is valid") }

fn value_of(config: Config<RawJson, Int>, flag: Str) -> Text {
  copy config.decide(flag, 0, (_, _) => true, _ => none, _ => 0).value().text()
}

test "a prerequisite on a JSON value is still met after a restart" {
  limits = raw(`{"rate":1}`)
  config = Config<RawJson, Int>.build([
    Flag { name: "limits", default: limits },
    Flag {
      name: "api",
      default: raw("false"),
      prerequisites: [Prerequisite { flag: "limits", value: limits }],
      rules: [Rule { name: "everyone", value: raw("true") }],
    },
  ])

  expect value_of(config, "api") == "true"
  expect value_of(Config<RawJson, Int>.from_json(config.to_json()), "api") == "true"
}
