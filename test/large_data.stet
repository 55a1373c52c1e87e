// Times a million decisions beside large data that they have no use for, and then beside small.
import /tests/fixtures/fleet { Fleet, Value, allowlist, decide_for_device, fleet_of, prices }

fn time_million(fleet: Fleet, flag: Str, expected: Value) -> Duration {
  start = Clock.monotonic()
  for id in 0..1_000_000 {
    decision = decide_for_device(fleet, flag, id)
    if decision.value() != expected { panic("a device got the wrong value") }
  }

  Clock.monotonic() - start
}

// The limit leaves room for a busy machine. Copying the data would take over a minute.
fn compare(what: Str, large: Fleet, small: Fleet, expected: Value) {
  for flag in ["f", "needs"] {
    with_large = time_million(large, flag, expected)
    with_small = time_million(small, flag, expected)
    Console.print("{what}, flag {flag}: {with_large}, against {with_small}")
    if with_large > with_small * 3 + 2s { panic("large data slows deciding") }
  }
}

fn main() {
  compare("10,000 ids", fleet_of(:off, [allowlist(10_000)]), fleet_of(:off, [allowlist(10)]), :off)
  compare("10,000 prices", fleet_of(prices(10_000), []), fleet_of(:off, []), :on)
}
