// The ways in which a call is refused.
import ./buckets { Percent }

// Why a configuration can't be built.
pub type ConfigError =
  | duplicate_flag(Text)
  | duplicate_layer(Text)
  | duplicate_rule(flag: Text, rule: Text)
  | no_value_or_split(flag: Text, rule: Text)
  | value_and_split(flag: Text, rule: Text)
  | missing_experiment(flag: Text, layer: Text, experiment: Text)
  | missing_prerequisite(flag: Text, prerequisite: Text)
  // Each of these flags needs the next, and the last needs the first.
  | circular_prerequisites(List<Text>)

pub ConfigError is Shown {
  fn text(self) -> Text {
    match self {
      :duplicate_flag(flag) => "two flags are named {flag}"
      :duplicate_layer(layer) => "two layers are named {layer}"
      :duplicate_rule(flag, rule) => "flag {flag} has two rules named {rule}"
      :no_value_or_split(flag, rule) => "rule {rule} of flag {flag} has neither a value nor a split"
      :value_and_split(flag, rule) => "rule {rule} of flag {flag} has both a value and a split"
      :missing_experiment(flag, layer, experiment) => {
        "flag {flag} uses experiment {experiment} of layer {layer}, but there's no such experiment"
      }
      :missing_prerequisite(flag, prerequisite) => {
        "flag {flag} needs {prerequisite}, but there's no such flag"
      }
      :circular_prerequisites(flags) => {
        "prerequisites form a circle: {(flags + flags.first_items(1)).join(" needs ")}"
      }
    }
  }
}

pub data UnknownFlag { flag: Text }

pub UnknownFlag is Shown {
  fn text(self) -> Text { "there's no flag named {@flag}" }
}

// Why a rollout wasn't widened.
pub type RolloutError =
  | unknown_flag(Text)
  | unknown_rule(flag: Text, rule: Text)
  | no_rollout(flag: Text, rule: Text)
  | would_narrow(current: Percent, requested: Percent)

pub RolloutError is Shown {
  fn text(self) -> Text {
    match self {
      :unknown_flag(flag) => "there's no flag named {flag}"
      :unknown_rule(flag, rule) => "flag {flag} has no rule named {rule}"
      :no_rollout(flag, rule) => "rule {rule} of flag {flag} has no rollout"
      :would_narrow(current, requested) =>
        "going from {current}% to {requested}% would drop subjects"
    }
  }
}

// Why an experiment wasn't added, grown, shrunk or removed, or its pins weren't read or changed.
pub type LayerError =
  | unknown_layer(Text)
  | duplicate_experiment(Text)
  | unknown_experiment(Text)
  | would_shrink(current: Percent, requested: Percent)
  // `needed` is on top of what the experiment already holds.
  | not_enough_room(needed: Percent, free: Percent)
  | has_pins(experiment: Text)
  // `experiment` is the other one, which has the key now.
  | already_pinned(key: Text, experiment: Text)
  | not_pinned(key: Text, experiment: Text)
  | would_grow(current: Percent, requested: Percent)

pub LayerError is Shown {
  fn text(self) -> Text {
    match self {
      :unknown_layer(name) => "there's no layer named {name}"
      :duplicate_experiment(name) => "the layer already has an experiment named {name}"
      :unknown_experiment(name) => "the layer has no experiment named {name}"
      :would_shrink(current, requested) =>
        "going from {current}% to {requested}% would drop subjects"
      :not_enough_room(needed, free) =>
        "that needs {needed}% more of the layer, but only {free}% is free"
      :has_pins(name) => "experiment {name} still has pinned keys, so unpin them first"
      :already_pinned(key, name) =>
        "key {key} is already pinned to {name} in that layer, so unpin it first"
      :not_pinned(key, name) => "key {key} isn't pinned to {name}"
      :would_grow(current, requested) =>
        "going from {current}% to {requested}% would take in new subjects"
    }
  }
}

// A sum of percentages, which may be over 100.
pub type Total = Decimal(2)

// Why a split wasn't made, read or changed.
pub type SplitError =
  | unknown_flag(Text)
  | unknown_rule(flag: Text, rule: Text)
  | no_split(flag: Text, rule: Text)
  | unknown_arm(Text)
  | missing_arm(Text)
  | duplicate_arm(Text)
  | wrong_total(Total)
  | arm_has_share(arm: Text, share: Percent)

pub SplitError is Shown {
  fn text(self) -> Text {
    match self {
      :unknown_flag(flag) => "there's no flag named {flag}"
      :unknown_rule(flag, rule) => "flag {flag} has no rule named {rule}"
      :no_split(flag, rule) => "rule {rule} of flag {flag} has no split"
      :unknown_arm(name) => "the split has no arm named {name}"
      :missing_arm(name) => "arm {name} wasn't given a share"
      :duplicate_arm(name) => "arm {name} would be listed twice"
      :wrong_total(total) => "the shares add up to {total}%, and not 100%"
      :arm_has_share(name, share) => "arm {name} still has {share}%, so reweigh it to 0% first"
    }
  }
}
