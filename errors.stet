// The ways in which a call is refused.

// Why a configuration can't be built.
pub type ConfigError = duplicate_flag(Text) | duplicate_rule(flag: Text, rule: Text)

pub ConfigError is Shown {
  fn text(self) -> Text {
    match self {
      :duplicate_flag(flag) => "two flags are named {flag}"
      :duplicate_rule(flag, rule) => "flag {flag} has two rules named {rule}"
    }
  }
}

pub data UnknownFlag { flag: Text }

pub UnknownFlag is Shown {
  fn text(self) -> Text { "there's no flag named {@flag}" }
}
