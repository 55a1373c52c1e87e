// Saves a configuration as JSON, and loads it. saved_config.stet has the records that are written.
part of featureflags

// Writes the flags and layers, with the buckets that each experiment and each arm holds. Save this
// after those change, since making them again from percentages may give out other buckets.
// It refuses a value or a condition that `from_json` couldn't read.
pub fn Config.to_json<Value: Owned + Copy + Json, Condition: Owned + Copy + Json>(self) -> Text
    fails TooDeep | json.Error {
  json.pretty(json.encode(@saved_form()))
}

fn Config.saved_form<Value: Owned + Copy + Json, Condition: Owned + Copy + Json>(
  self,
) -> SavedConfig fails TooDeep | json.Error {
  claim if succeeds { @is_saved_as(result) }

  SavedConfig { flags: @flags.map((_, flag) => to_saved(flag)), layers: @layers.values() }
}

// Reads a configuration, and checks it as `build` does. An unknown field is refused, since a rule
// whose "rollout" was misspelled would otherwise reach everyone.
pub fn Config.from_json<Value: Owned + Copy + Json, Condition: Owned + Copy + Json>(
  text: Str,
) -> Config<Value, Condition> fails ConfigError | json.Error {
  Config<Value, Condition>.from_saved_form(json.decode_strict<SavedConfig>(text))
}

fn Config.from_saved_form<Value: Owned + Copy + Json, Condition: Owned + Copy + Json>(
  saved: SavedConfig,
) -> Config<Value, Condition> fails ConfigError | json.Error {
  claim if succeeds { result.is_saved_as(saved) }

  flags = saved.flags.map(flag => from_saved<Value, Condition>(flag))
  Config<Value, Condition>.build(flags, saved.layers)
}
