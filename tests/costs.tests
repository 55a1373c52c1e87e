// Large data mustn't slow a decision that has no use for it. A copy is what would, so these tests
// count the bytes that deciding allocates, which is exact on any machine. test/large_data.stet
// times it.
import featureflags { Arm, Decision, Flag, Prerequisite, Rollout, Rule, Split }
import sim
import ./fixtures/fleet { Condition, Fleet, Value, allowlist, decide_for_device, fleet_of, prices }

fn cost(fleet: Fleet, flag: Str, id: Int) -> Int {
  sim.bytes_allocated(() => { _ = decide_for_device(fleet, flag, id) })
}

test "a long allowlist costs no more than a short one, for a subject that isn't on it" {
  flag = each("f", "needs")
  long = fleet_of(:off, [allowlist(10_000)])
  expect decide_for_device(long, flag, 0).value() == :off
    and decide_for_device(long, flag, 10_000_000).value() == :on
  expect cost(long, flag, 0) == cost(fleet_of(:off, [allowlist(10)]), flag, 0)
}

test "a decision still has the condition that failed, after its configuration is gone" {
  decision = decide_for_device(fleet_of(:off, [allowlist(2), allowlist(1)]), "f", 10_000_001)
  :failed_condition(condition) = decision.verdict.attempts[0].outcome else panic("one failed")
  expect condition.value == allowlist(1)
  expect "{decision}".ends_with(`condition one_of(Set { "10000000" }) doesn't hold`)
}

test "a large default costs nothing when a rule gives another value" {
  flag = each("f", "needs")
  large = fleet_of(prices(10_000), [])
  expect decide_for_device(large, flag, 0).value() == :on
  expect cost(large, flag, 0) == cost(fleet_of(:off, []), flag, 0)
}

test "a value that's given costs nothing for what it keeps in a Frozen" {
  flag = each("f", "needs")
  :prices(table) = prices(10_000) else panic("that's a table")
  large = fleet_of(:shared_prices(Frozen.of(table)), [allowlist(10)])
  expect decide_for_device(large, "f", 0).value() is :shared_prices(_)
  expect cost(large, flag, 0) == cost(fleet_of(:off, [allowlist(10)]), flag, 0)
}

// In a generated fleet, the price table may be in any of the places that a value can be.
type Choice = on | off | table
type Few<T> = List<T> where it.size <= 3

data RulePlan { value: Choice, other_arm: Choice?, has_allowlist: Bool, has_rollout: Bool }
data FlagPlan { default: Choice, wants_of_next: Choice?, rules: Few<RulePlan> }

// Flag "0" may need "1", which may need "2". Every table and allowlist has `size` entries.
fn planned_fleet(plans: [FlagPlan; 3], size: Size) -> Fleet {
  Fleet.build(List.filled_by(3, n => {
    plan = plans[n]
    Flag {
      name: "{n}",
      default: value_of(plan.default, size),
      prerequisites: if n < 2 and plan.wants_of_next is some(wanted) {
        [Prerequisite { flag: "{n + 1}", value: value_of(wanted, size) }]
      } else {
        []
      },
      rules: List.filled_by(plan.rules.size, at => planned_rule("{at}", plan.rules[at], size)),
    }
  }))
}

fn planned_rule(name: Str, plan: RulePlan, size: Size) -> Rule<Value, Condition> {
  Rule {
    name,
    value: if plan.other_arm is none { value_of(plan.value, size) } else { none },
    when: if plan.has_allowlist { [allowlist(size)] } else { [] },
    rollout: if plan.has_rollout { Rollout { percent: 50, salt: name } } else { none },
    split: plan.other_arm.map(other => Split<Value>.new(name, [
      Arm { name: "a", value: value_of(plan.value, size), share: 50 },
      Arm { name: "b", value: value_of(other, size), share: 50 },
    ])),
  }
}

fn value_of(choice: Choice, size: Size) -> Value {
  match choice {
    :on => :on
    :off => :off
    :table => prices(size)
  }
}

fn gives_or_compares_a_table(decision: Decision<Value, Condition>) -> Bool {
  (decision.upstream.values() + [decision.verdict]).any(verdict => {
    verdict.value is :prices(_) or verdict.prerequisites.any(check => check.wanted is :prices(_))
  })
}

test "no size matters but that of a value which a decision gives or compares" (
  plans: [FlagPlan; 3],
) {
  large = planned_fleet(plans, 100)
  small = planned_fleet(plans, 4)
  for flag in ["0", "1", "2"] {
    // The last two are on both sizes of allowlist.
    for id in [0, 1, 10_000_000, 10_000_003] {
      if not gives_or_compares_a_table(decide_for_device(small, flag, id)) {
        expect cost(large, flag, id) == cost(small, flag, id)
      }
    }
  }
}
