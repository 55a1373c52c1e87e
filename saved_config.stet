// The form in which a configuration is saved.
import json { Json, RawJson }
import ./flag { Flag, Prerequisite, Rule }
import ./layer { Layer }

// The user's values and conditions are raw JSON here, so that this record isn't generic. If a
// generic function reads or writes a generic record, the toolchain reports the package as not fully
// proved to everyone who adds it.
internal data SavedConfig { flags: List<Flag<RawJson, RawJson>>, layers: List<Layer> = [] }

pub SavedConfig is Json { is_saved = true }

internal fn to_saved<Value: Owned + Json, Condition: Owned + Json>(
  flag: Flag<Value, Condition>,
) -> Flag<RawJson, RawJson> fails TooDeep | json.Error {
  claim if succeeds { has_same_targeting(result, flag) }

  convert(
    flag,
    value => to_raw(value, flag.name, "value"),
    condition => to_raw(condition, flag.name, "condition"),
  )
}

internal fn from_saved<Value: Owned + Json, Condition: Owned + Json>(
  flag: Flag<RawJson, RawJson>,
) -> Flag<Value, Condition> fails json.Error {
  claim if succeeds { has_same_targeting(result, flag) }

  convert(
    flag,
    raw => from_raw<Value>(raw, flag.name, "value"),
    raw => from_raw<Condition>(raw, flag.name, "condition"),
  )
}

fn to_raw<T: Owned + Json>(value: T, flag: Str, kind: Str) -> RawJson fails TooDeep | json.Error {
  raw = RawJson.read_json(json.encode_deep(value)) else panic("what was just written is JSON")

  // Some types write what their readers refuse, and at the next start it would be too late to tell.
  _ = from_raw<T>(raw, flag, kind)
  raw
}

// Reads a value or a condition, as `kind` says, of the flag that's named.
fn from_raw<T: Owned + Json>(raw: RawJson, flag: Str, kind: Str) -> T fails json.Error {
  // This drops the file's whitespace, which a RawJson would keep, and then differ from its equals.
  json.decode_strict<T>(raw.json()) catch e {
    // The error's own position is within this one value, which wouldn't help to find it in a file.
    fail json.Error {
      path: "flags.{flag}",
      reason: "has a {kind} that can't be read: {e}",
      cause: e.cause,
    }.with_logged_path("flags.{flag}")
  }
}

// The same flag, with other types for its values and conditions.
fn convert<Value: Owned, Condition: Owned, NewValue: Owned, NewCondition: Owned, E>(
  flag: Flag<Value, Condition>,
  new_value: fn(Value) -> NewValue fails E,
  new_condition: fn(Condition) -> NewCondition fails E,
) -> Flag<NewValue, NewCondition> fails E {
  claim if succeeds { has_same_targeting(result, flag) }

  Flag {
    name: flag.name,
    default: new_value(flag.default),
    prerequisites: flag.prerequisites.map(each => {
      Prerequisite { flag: each.flag, value: new_value(each.value) }
    }),
    rules: flag.rules.map(rule => Rule {
      name: rule.name,
      value: new_value(rule.value),
      when: rule.when.map(condition => new_condition(condition)),
      experiment: rule.experiment,
      rollout: rule.rollout,
    }),
  }
}

// Two flags are the same, apart from what their values and conditions hold.
internal spec fn has_same_targeting<Value: Owned, Condition: Owned, NewValue: Owned, NewCondition: Owned>(
  new: Flag<NewValue, NewCondition>,
  flag: Flag<Value, Condition>,
) -> Bool {
  if new.prerequisites.size != flag.prerequisites.size or new.rules.size != flag.rules.size {
    return false
  }

  needs_the_same = every at, each in flag.prerequisites { new.prerequisites[at].flag == each.flag }
  new.name == flag.name and needs_the_same and every at, rule in flag.rules {
    new.rules[at].name == rule.name
      and new.rules[at].when.size == rule.when.size
      and new.rules[at].experiment == rule.experiment
      and new.rules[at].rollout == rule.rollout
  }
}
