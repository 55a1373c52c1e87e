// Times a million decisions beside large data that they have no use for, and then beside small.
import featureflags { Config, Flag, Prerequisite, Rule }
import xxh

type Value = on | off | prices(Map<Text, Int>)
type Condition = one_of(Set<Text>)
type Fleet = Config<Value, Condition>

fn holds(condition: Condition, id: Int) -> Bool {
  :one_of(ids) = condition
  ids.has("{id}")
}

// A flag "f", and a flag "needs" that's :on wherever "f" is.
fn fleet_of(default: Value, when: [Condition]) -> Fleet {
  Fleet.build([
    Flag { name: "f", default, rules: [Rule { name: "some", when, value: :on }] },
    Flag {
      name: "needs",
      default: :off,
      prerequisites: [Prerequisite { flag: "f", value: :on }],
      rules: [Rule { name: "all", value: :on }],
    },
  ])
}

fn allowlist(size: Size) -> Condition {
  :one_of(Set.of(List.filled_by(size, n => "{10_000_000 + n}")))
}

fn time_million(fleet: Fleet, flag: Str, expected: Value) -> Duration {
  start = Clock.monotonic()
  for id in 0..1_000_000 {
    decision = fleet.decide(flag, id, holds, each => "{each}", bytes => xxh.xxh64(bytes))
    if decision.value() != expected { panic("a device got the wrong value") }
  }

  Clock.monotonic() - start
}

// The limit leaves room for a busy machine. Copying the data would take over a minute.
fn compare(what: Str, large: Fleet, small: Fleet, expected: Value) {
  for flag in ["f", "needs"] {
    with_large = time_million(large, flag, expected)
    with_small = time_million(small, flag, expected)
    Console.print("{what}, flag {flag}: {with_large}, against {with_small}")
    if with_large > with_small * 3 + 2s { panic("large data slows deciding") }
  }
}

fn main() {
  compare("10,000 ids", fleet_of(:off, [allowlist(10_000)]), fleet_of(:off, [allowlist(10)]), :off)

  prices = Map.of(List.filled_by(10_000, n => n), n => ("sku{n}", n))
  compare("10,000 prices", fleet_of(:prices(prices), []), fleet_of(:off, []), :on)
}
