// The form in which a configuration is saved.
import json { Json, RawJson }
import ./flag { Experiment, Flag, Prerequisite, Rollout, Rule }
import ./layer { Layer }
import ./split { Split }

// The user's values and conditions are raw JSON here, so that this record isn't generic. If a
// generic function reads or writes a generic record, the toolchain reports the package as not fully
// proved to everyone who adds it.
internal data SavedConfig { flags: List<SavedFlag>, layers: List<Layer> = [] }

pub SavedConfig is Json { is_saved = true }

internal data SavedFlag {
  name: Text,
  default: RawJson,
  prerequisites: List<Prerequisite<RawJson>> = [],
  rules: List<SavedRule> = [],
}

internal data SavedRule {
  name: Text,
  // This is null in a rule that has a split. `stet check` would only let it become optional with a
  // new version of this record, which would change how every rule is written.
  value: RawJson,
  when: List<RawJson> = [],
  experiment: Experiment? = none,
  rollout: Rollout? = none,
  split: Split<RawJson>? = none,
}

internal fn to_saved<Value: Owned + Json, Condition: Owned + Json>(
  flag: Flag<Value, Condition>,
) -> SavedFlag fails TooDeep | json.Error {
  claim if succeeds { has_same_targeting(flag, result) }

  SavedFlag {
    name: flag.name,
    default: to_raw(flag.default, flag.name, "value"),
    prerequisites: flag.prerequisites.map(each => {
      Prerequisite { flag: each.flag, value: to_raw(each.value, flag.name, "value") }
    }),
    rules: flag.rules.map(rule => rule_to_saved(rule, flag.name)),
  }
}

fn rule_to_saved<Value: Owned + Json, Condition: Owned + Json>(
  rule: Rule<Value, Condition>,
  flag: Str,
) -> SavedRule fails TooDeep | json.Error {
  claim if succeeds { is_same_rule(rule, result) }

  SavedRule {
    name: rule.name,
    value: if rule.value is some(value) { to_raw(value, flag, "value") } else { null() },
    when: rule.when.map(condition => to_raw(condition, flag, "condition")),
    experiment: rule.experiment,
    rollout: rule.rollout,
    split: rule.split.map(split => split.convert(value => to_raw(value, flag, "value"))),
  }
}

internal fn from_saved<Value: Owned + Json, Condition: Owned + Json>(
  flag: SavedFlag,
) -> Flag<Value, Condition> fails json.Error {
  claim if succeeds { has_same_targeting(result, flag) }

  Flag {
    name: flag.name,
    default: from_raw<Value>(flag.default, flag.name, "value"),
    prerequisites: flag.prerequisites.map(each => {
      Prerequisite { flag: each.flag, value: from_raw<Value>(each.value, flag.name, "value") }
    }),
    rules: flag.rules.map(rule => rule_from_saved<Value, Condition>(rule, flag.name)),
  }
}

fn rule_from_saved<Value: Owned + Json, Condition: Owned + Json>(
  rule: SavedRule,
  flag: Str,
) -> Rule<Value, Condition> fails json.Error {
  claim if succeeds { is_same_rule(result, rule) }

  // Without a split, null is a value like any other. With one, `build` refuses anything else.
  has_value = rule.split is none or rule.value != null()

  Rule {
    name: rule.name,
    value: if has_value { some(from_raw<Value>(rule.value, flag, "value")) } else { none },
    when: rule.when.map(raw => from_raw<Condition>(raw, flag, "condition")),
    experiment: rule.experiment,
    rollout: rule.rollout,
    split: rule.split.map(split => split.convert(raw => from_raw<Value>(raw, flag, "value"))),
  }
}

fn null() -> RawJson { RawJson.read_json("null") else panic("null is JSON") }

fn to_raw<T: Owned + Json>(value: T, flag: Str, kind: Str) -> RawJson fails TooDeep | json.Error {
  raw = RawJson.read_json(json.encode_deep(value)) else panic("what was just written is JSON")

  // Some types write what their readers refuse, and at the next start it would be too late to tell.
  _ = from_raw<T>(raw, flag, kind)
  raw
}

// Reads a value or a condition, as `kind` says, of the flag that's named.
fn from_raw<T: Owned + Json>(raw: RawJson, flag: Str, kind: Str) -> T fails json.Error {
  // This drops the file's whitespace, which a RawJson would keep, and then differ from its equals.
  json.decode_strict<T>(raw.json()) catch e {
    // The error's own position is within this one value, which wouldn't help to find it in a file.
    fail json.Error {
      path: "flags.{flag}",
      reason: "has a {kind} that can't be read: {e}",
      cause: e.cause,
    }.with_logged_path("flags.{flag}")
  }
}

// The two are the same, apart from what their values and conditions hold.
internal spec fn has_same_targeting<Value: Owned, Condition: Owned>(
  flag: Flag<Value, Condition>,
  saved: SavedFlag,
) -> Bool {
  if flag.prerequisites.size != saved.prerequisites.size or flag.rules.size != saved.rules.size {
    return false
  }

  needs_the_same = every at, each in saved.prerequisites {
    flag.prerequisites[at].flag == each.flag
  }

  flag.name == saved.name
    and needs_the_same
    and every at, rule in saved.rules { is_same_rule(flag.rules[at], rule) }
}

spec fn is_same_rule<Value: Owned, Condition: Owned>(
  rule: Rule<Value, Condition>,
  saved: SavedRule,
) -> Bool {
  rule.name == saved.name
    and rule.when.size == saved.when.size
    and rule.experiment == saved.experiment
    and rule.rollout == saved.rollout
    and match rule.split {
      none => saved.split is none
      some(split) => saved.split is some(other) and split.has_same_arms(other)
    }
}
