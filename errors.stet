// The ways in which a call is refused.
import ./buckets { Percent }

// Why a configuration can't be built.
pub type ConfigError = duplicate_flag(Text) | duplicate_rule(flag: Text, rule: Text)

pub ConfigError is Shown {
  fn text(self) -> Text {
    match self {
      :duplicate_flag(flag) => "two flags are named {flag}"
      :duplicate_rule(flag, rule) => "flag {flag} has two rules named {rule}"
    }
  }
}

pub data UnknownFlag { flag: Text }

pub UnknownFlag is Shown {
  fn text(self) -> Text { "there's no flag named {@flag}" }
}

// Why a rollout wasn't widened.
pub type RolloutError =
  | unknown_flag(Text)
  | unknown_rule(flag: Text, rule: Text)
  | no_rollout(flag: Text, rule: Text)
  | would_narrow(current: Percent, requested: Percent)

pub RolloutError is Shown {
  fn text(self) -> Text {
    match self {
      :unknown_flag(flag) => "there's no flag named {flag}"
      :unknown_rule(flag, rule) => "flag {flag} has no rule named {rule}"
      :no_rollout(flag, rule) => "rule {rule} of flag {flag} has no rollout"
      :would_narrow(current, requested) =>
        "going from {current}% to {requested}% would drop subjects"
    }
  }
}
