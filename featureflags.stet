// Typed feature flags that give the reason for every decision.
//
// Describe your flags as data, check them once with `Config.build`, and then call `Config.decide`
// for each subject. `Value` is the type of a flag's values, and `Condition` is your own type for
// what a rule may ask of a subject.

pub module

import ./decision
import ./errors
import ./flag as flags

pub type Flag<Value: Owned, Condition: Owned> = flags.Flag<Value, Condition>
pub type Rule<Value: Owned, Condition: Owned> = flags.Rule<Value, Condition>

pub type Decision<Value: Owned, Condition: Owned> = decision.Decision<Value, Condition>
pub type Verdict<Value: Owned, Condition: Owned> = decision.Verdict<Value, Condition>
pub type Reason = decision.Reason
pub type Attempt<Condition: Owned> = decision.Attempt<Condition>
pub type Outcome<Condition: Owned> = decision.Outcome<Condition>

pub type ConfigError = errors.ConfigError
pub type UnknownFlag = errors.UnknownFlag

// Flags that have been checked, and are ready to be decided.
pub type Config<Value: Owned, Condition: Owned> { flags: Map<Text, Flag<Value, Condition>> }

pub fn Config.build<Value: Owned + Copy, Condition: Owned + Copy>(
  flags: [Flag<Value, Condition>],
) -> Config<Value, Condition> fails ConfigError {
  var by_name = Map<Text, Flag<Value, Condition>>()
  for flag in flags {
    if by_name.has(flag.name) { fail :duplicate_flag(flag.name) }
    check_rules(flag)
    by_name[flag.name] = flag
  }

  Config { flags: by_name }
}

// A decision names its rule, so two rules with one name would make it ambiguous.
fn check_rules<Value: Owned, Condition: Owned>(flag: Flag<Value, Condition>) fails ConfigError {
  var names = Set<Text>()
  for rule in flag.rules {
    if not names.add(rule.name) { fail :duplicate_rule(flag.name, rule.name) }
  }
}

// Decides a flag for the subject that `context` describes. `holds` tests one of your conditions.
pub fn Config.decide<Value: Owned + Copy, Condition: Owned + Copy, Context>(
  self,
  flag: Str,
  context: Context,
  holds: pure fn(Condition, Context) -> Bool,
) -> Decision<Value, Condition> fails UnknownFlag {
  found = @flags.get(flag) else fail UnknownFlag { flag }
  Decision { verdict: found.decide(condition => holds(condition, context)) }
}
