// Large data mustn't slow a decision that has no use for it. A copy is what would, so these tests
// count the bytes that deciding allocates, which is exact on any machine. test/large.stet times it.
import featureflags { Config, Decision, Flag, Prerequisite, Rule }
import sim
import ./shop { hash }

type Value = on | off | prices(Map<Text, Int>)
type Condition = one_of(Set<Text>)
type Fleet = Config<Value, Condition>

fn holds(condition: Condition, id: Int) -> Bool {
  :one_of(ids) = condition
  ids.has("{id}")
}

fn decide(fleet: Fleet, flag: Str, id: Int) -> Decision<Value, Condition> {
  fleet.decide(flag, id, holds, each => "{each}", hash)
}

fn cost(fleet: Fleet, flag: Str, id: Int) -> Int {
  sim.bytes_allocated(() => { _ = decide(fleet, flag, id) })
}

// A flag "f", and a flag "needs" that's :on wherever "f" is.
fn fleet_of(default: Value, when: [Condition]) -> Fleet {
  Fleet.build([
    Flag { name: "f", default, rules: [Rule { name: "some", when, value: :on }] },
    Flag {
      name: "needs",
      default: :off,
      prerequisites: [Prerequisite { flag: "f", value: :on }],
      rules: [Rule { name: "all", value: :on }],
    },
  ])
}

fn allowlist(size: Size) -> Condition {
  :one_of(Set.of(List.filled_by(size, n => "{10_000_000 + n}")))
}

fn prices(size: Size) -> Value {
  :prices(Map.of(List.filled_by(size, n => n), n => ("sku{n}", n)))
}

test "a long allowlist costs no more than a short one, for a subject that isn't on it" {
  flag = each("f", "needs")
  long = fleet_of(:off, [allowlist(10_000)])
  expect decide(long, flag, 0).value() == :off and decide(long, flag, 10_000_000).value() == :on
  expect cost(long, flag, 0) == cost(fleet_of(:off, [allowlist(10)]), flag, 0)
}

test "a decision still has the condition that failed, after its configuration is gone" {
  decision = decide(fleet_of(:off, [allowlist(2), allowlist(1)]), "f", 10_000_001)
  :failed_condition(condition) = decision.verdict.attempts[0].outcome else panic("one failed")
  expect condition.value == allowlist(1)
  expect "{decision}".ends_with(`condition one_of(Set { "10000000" }) doesn't hold`)
}

test "a large default costs nothing when a rule gives another value" {
  flag = each("f", "needs")
  large = fleet_of(prices(10_000), [])
  expect decide(large, flag, 0).value() == :on
  expect cost(large, flag, 0) == cost(fleet_of(:off, []), flag, 0)
}
