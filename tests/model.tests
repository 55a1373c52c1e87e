// Compares the package with a plain, recursive reading of the spec, on generated configurations.
// Names, salts and values are few, so that flags often meet.
import featureflags {
  Arm, Config, Experiment, Exposure, Flag, Layer, Percent, Prerequisite, Reason, Rollout, Rule,
  Split,
}
import json { Json }
import xxh

type Name = a | b | c | d
type Salt = sea | rock
type Trial = left | right
type Trait = tall | young
Trait is Json
type Digit = Int where 0 <= it <= 2
type Quarters = Int where 0 <= it <= 4

// Arm "low" has that many quarters and the rule's value, and arm "high" has the rest and this one.
data SplitPlan { salt: Salt, low: Quarters, high_value: Digit }

data RulePlan {
  value: Digit,
  when: Trait?,
  trial: Trial?,
  rollout: (Salt, Quarters)?,
  split: SplitPlan?,
}

data FlagPlan { default: Digit, needs: List<(Name, Digit)>, rules: List<RulePlan> }

// `pin` is the experiment that the person's key is pinned to, if they have a key.
data Person { key: u8?, pin: Trial?, is_tall: Bool, is_young: Bool }

type Plans = Map<Name, FlagPlan>

fn has_trait(condition: Trait, person: Person) -> Bool {
  match condition {
    :tall => person.is_tall
    :young => person.is_young
  }
}

fn percent(quarters: Quarters) -> Percent { Percent.units(quarters * 2500) }

// The layer's first 30% is :left, and its next 50% is :right.
fn build(plans: Plans) -> Config<Int, Trait> {
  var layer = Layer.new("trials", "sea")
  layer.add("left", 30)
  layer.add("right", 50)

  flags = plans.map((name, plan) => Flag<Int, Trait> {
    name: name.name,
    default: plan.default,
    prerequisites: plan.needs.map(((flag, value)) => Prerequisite<Int> { flag: flag.name, value }),
    rules: List.filled_by(plan.rules.size, at => to_rule("{at}", plan.rules[at])),
  })

  Config<Int, Trait>.build(flags, [layer])
}

fn build_for(person: Person, plans: Plans) -> Config<Int, Trait> {
  var config = build(plans)
  if person.key is some(key) and person.pin is some(trial) {
    config.pin("trials", trial.name, "{key}")
  }

  config
}

fn to_rule(name: Str, plan: RulePlan) -> Rule<Int, Trait> {
  Rule {
    name,
    value: if plan.split is none { plan.value } else { none },
    when: if plan.when is some(condition) { [condition] } else { [] },
    experiment: plan.trial.map(trial => Experiment { layer: "trials", name: trial.name }),
    rollout: plan.rollout.map(((salt, size)) => Rollout {
      percent: percent(size),
      salt: salt.name,
    }),
    split: plan.split.map(split => Split<Int>.new(split.salt.name, [
      Arm { name: "low", value: plan.value, share: percent(split.low) },
      Arm { name: "high", value: split.high_value, share: percent(4 - split.low) },
    ])),
  }
}

fn decide_for(
  config: Config<Int, Trait>,
  name: Name,
  person: Person,
) -> featureflags.Decision<Int, Trait> {
  config.decide(
    name.name,
    person,
    has_trait,
    each => each.key.map(key => "{key}"),
    bytes => xxh.xxh64(bytes),
  )
}

fn model_bucket(text: Str) -> Int { Int(xxh.xxh64(text) % 10_000) }

fn model_matches(rule: RulePlan, person: Person) -> Bool {
  if rule.when is some(condition) and not has_trait(condition, person) { return false }
  if rule.split is not none and person.key is none { return false }
  if rule.trial is some(trial) {
    bucket = model_bucket("layer:3:sea:{person.key else return false}")
    holds_bucket = if trial == :left { bucket < 3000 } else { 3000 <= bucket < 8000 }
    if not (person.pin == trial or (person.pin is none and holds_bucket)) { return false }
  }

  (salt, quarters) = rule.rollout else return true
  model_bucket("rollout:{salt.name.size}:{salt}:{person.key else return false}") < quarters * 2500
}

// The subject's arm in a rule that matched, if it has a split, and the value that the rule gives.
fn model_arm(rule: RulePlan, person: Person) -> (Text?, Int) {
  split = rule.split else return (none, rule.value)
  key = person.key else panic("a split only takes a subject that has a key")
  bucket = model_bucket("split:{split.salt.name.size}:{split.salt}:{key}")
  if bucket < split.low * 2500 { ("low", rule.value) } else { ("high", split.high_value) }
}

fn model_exposure(plans: Plans, name: Name, person: Person) -> Exposure? {
  :rule(rule) = model_decide(plans, name, person).1 else return none
  plan = plans[name].rules[rule.to_int() else panic("a rule's name is its position")]
  if plan.trial is none and plan.split is none { return none }

  experiment = plan.trial.map(trial => Experiment { layer: "trials", name: trial.name })
  Exposure { flag: name.name, rule, experiment, arm: model_arm(plan, person).0 }
}

fn model_decide(plans: Plans, name: Name, person: Person) -> (Int, Reason) {
  plan = plans[name]
  for (needed, value) in plan.needs {
    if model_decide(plans, needed, person).0 != value {
      return (plan.default, :unmet_prerequisite(needed.name))
    }
  }

  at = plan.rules.find_where(rule => model_matches(rule, person))
    else return (plan.default, :no_rule_matched)
  (model_arm(plan.rules[at], person).1, :rule("{at}"))
}

// Whether `from` needs `to`, by a path of at most `steps` prerequisites.
fn model_needs(plans: Plans, from: Name, to: Name, steps: Int = 4) -> Bool {
  plan = plans.get(from) else return false
  steps > 0 and Name.all.any(next => {
    plan.needs.any(need => need.0 == next)
      and (next == to or model_needs(plans, next, to, steps - 1))
  })
}

test "a configuration is built unless a prerequisite is missing or circular" (plans: Plans) {
  is_sound = plans.all((name, plan) => {
    plan.needs.all(need => plans.has(need.0)) and not model_needs(plans, name, name)
  })

  config = build(plans) catch _ {
    expect not is_sound
    return
  }

  expect is_sound
  expect config.flags.keys().sorted() == plans.map((name, _) => copy name.name).sorted()
  expect config.layers.keys() == ["trials"]
}

// Most generated plans have a circle, so this drops the prerequisites that could form one.
fn without_circles(plans: [FlagPlan; 4]) -> Plans {
  Map.of(Name.all, name => {
    plan = plans[Int(name)]
    (name, FlagPlan { ..plan, needs: plan.needs.filter(need => Int(need.0) > Int(name)) })
  })
}

test "every verdict agrees with the model" (drawn: [FlagPlan; 4], person: Person) {
  plans = without_circles(drawn)
  config = build_for(person, plans)
  for name in Name.all {
    decision = decide_for(config, name, person)
    expect (decision.value(), decision.verdict.reason) == model_decide(plans, name, person)
    for other in Name.all {
      expect decision.upstream.has(other.name) == model_needs(plans, name, other)
      if decision.upstream.get(other.name) is some(verdict) {
        expect (verdict.value, verdict.reason) == model_decide(plans, other, person)
      }
    }
  }
}

test "every decision's exposures agree with the model, and a restart doesn't reorder them" (
  drawn: [FlagPlan; 4],
  person: Person,
) {
  plans = without_circles(drawn)
  config = build_for(person, plans)
  reloaded = Config<Int, Trait>.from_json(config.to_json())
  for name in Name.all {
    decision = decide_for(config, name, person)
    in_order = decision.upstream.keys().filter_map(flag => Name.from_name(flag)) + [name]
    expect decision.exposures() == in_order.filter_map(each => model_exposure(plans, each, person))
    expect decide_for(reloaded, name, person).exposures() == decision.exposures()
  }
}

test "saving, or listing the flags backward, changes no decision" (
  drawn: [FlagPlan; 4],
  person: Person,
) {
  config = build_for(person, without_circles(drawn))
  backward = Config<Int, Trait>.build(config.flags.values().reversed(), config.layers.values())
  reloaded = Config<Int, Trait>.from_json(config.to_json())
  for name in Name.all {
    expect decide_for(backward, name, person) == decide_for(config, name, person)
    expect decide_for(reloaded, name, person) == decide_for(config, name, person)
  }
}

test "a subject keeps its rule and its arm when that rule's rollout widens" (
  drawn: [FlagPlan; 4],
  person: Person,
  size: Quarters,
) {
  config = build_for(person, without_circles(drawn))
  for name in Name.all {
    :rule(rule) = decide_for(config, name, person).verdict.reason else continue
    var wider = copy config
    wider.widen(name.name, rule, percent(size)) catch _ { expect wider == config }
    expect decide_for(wider, name, person).verdict.reason == :rule(rule)
    expect decide_for(wider, name, person).exposures()
      == decide_for(config, name, person).exposures()
  }
}

test "widening any rule can only move a subject to that rule" (
  drawn: [FlagPlan; 4],
  person: Person,
) {
  config = build_for(person, without_circles(drawn))
  for name in Name.all {
    before = decide_for(config, name, person)
    for rule in config.flags[name.name].rules.filter(each => each.rollout is not none) {
      var wider = copy config
      wider.widen(name.name, rule.name, 100)
      after = decide_for(wider, name, person)
      expect after.upstream == before.upstream
      expect after.verdict.reason == :rule(rule.name)
        or (after.value(), after.verdict.reason) == (before.value(), before.verdict.reason)
    }
  }
}

type Change =
  | widen(Name, Digit, Percent)
  | grow(Trial, u8)
  | shrink(Trial, Percent)
  | reweigh(Name, Digit, Percent)
  | pin(Trial, Digit)
  | unpin(Trial, Digit)

type Changes = List<Change> where it.size <= 12

// Says whether the change was accepted. An experiment grows by a number of buckets.
fn try_change(edit config: Config<Int, Trait>, change: Change) -> Bool {
  {
    match change {
      :widen(name, rule, total) => config.widen(name.name, "{rule}", total)
      :reweigh(name, rule, low) => {
        config.reweigh(name.name, "{rule}", [
          ("low", low),
          ("high", Percent.units(10_000 - low.units)),
        ])
      }
      :pin(trial, key) => config.pin("trials", trial.name, "{key}")
      :unpin(trial, key) => config.unpin("trials", trial.name, "{key}")
      :shrink(trial, total) => config.shrink("trials", trial.name, total)
      :grow(trial, extra) => {
        share = config.layers["trials"].share(trial.name) else panic("no experiment ends")
        config.grow("trials", trial.name, Percent.units(share.units + Int(extra)))
      }
    }
  } catch _ {
    return false
  }

  true
}

test "a restart after every change makes no difference" (drawn: [FlagPlan; 4], changes: Changes) {
  var running = build(without_circles(drawn))
  var file = running.to_json()
  for change in changes {
    var restarted = Config<Int, Trait>.from_json(file)
    expect try_change(edit restarted, change) == try_change(edit running, change)
    expect restarted == running
    file = restarted.to_json()
  }

  expect file == running.to_json()
}
