// Runs configurations far larger than a real one, where recursion would overflow the stack and
// quadratic work would take minutes.
import featureflags {
  Arm, Config, Experiment, Flag, Layer, Percent, Prerequisite, Rollout, Rule, Split,
}
import xxh

type Fleet = Config<Bool, Int>

fn is_on(fleet: Fleet, flag: Str, device: Int) -> Bool {
  decision =
    fleet.decide(flag, device, (least, id) => id >= least, id => "{id}", bytes => xxh.xxh64(bytes))
  decision.value()
}

fn long_chain() {
  flags = List.filled_by(100_000, n => Flag<Bool, Int> {
    name: "{n}",
    default: false,
    prerequisites: if n < 99_999 { [Prerequisite { flag: "{n + 1}", value: true }] } else { [] },
    rules: [Rule { name: "new enough", when: [n], value: true }],
  })

  fleet = Fleet.from_json(Fleet.build(flags).to_json())
  if not is_on(fleet, "0", 99_999) or is_on(fleet, "0", 99_998) { panic("the chain is broken") }
}

fn long_circle() {
  flags = List.filled_by(100_000, n => Flag<Bool, Int> {
    name: "{n}",
    default: false,
    prerequisites: [Prerequisite { flag: "{(n + 1) % 100_000}", value: true }],
  })

  _ = Fleet.build(flags) catch :circular_prerequisites(circle) {
    if circle.size != 100_000 { panic("a circle of 100,000 was reported as {circle.size}") }
    return
  }

  panic("a circle was accepted")
}

fn full_layer() {
  var layer = Layer.new("radio", "radio-1")
  for n in 0..10_000 { layer.add("{n}", 0.01) }
  rules = List.filled_by(10_000, n => Rule<Bool, Int> {
    name: "{n}",
    experiment: Experiment { layer: "radio", name: "{n}" },
    value: true,
  })

  built = Fleet.build([Flag { name: "radio", default: false, rules }], [layer])
  var fleet = Fleet.from_json(built.to_json())
  for device in 0..100 {
    if not is_on(fleet, "radio", device) { panic("a full layer left a device out") }
  }

  for n in 0..10_000 { fleet.shrink("radio", "{n}", 0) }
  if fleet.layers["radio"].free() != 100 { panic("an experiment at 0% kept a bucket") }
}

fn million_devices() {
  rule = Rule<Bool, Int> { name: "stage", rollout: Rollout { percent: 5, salt: "v2" }, value: true }
  fleet = Fleet.build([Flag { name: "firmware", default: false, rules: [rule] }])
  var reached = 0
  for device in 0..1_000_000 {
    if is_on(fleet, "firmware", device) { reached += 1 }
  }

  if not (49_000 <= reached <= 51_000) { panic("5% reached {reached} devices of a million") }
}

// Each flag needs the next, so one decision has an exposure for every split.
fn many_splits() {
  flags = List.filled_by(10_000, n => {
    split = Split<Bool>.new("{n}", [
      Arm { name: "a", value: true, share: 50 },
      Arm { name: "b", value: true, share: 50 },
    ])

    Flag<Bool, Int> {
      name: "{n}",
      default: false,
      prerequisites: if n < 9999 { [Prerequisite { flag: "{n + 1}", value: true }] } else { [] },
      rules: [Rule { name: "trial", split }],
    }
  })

  var fleet = Fleet.build(flags)
  for flag in flags { fleet.reweigh(flag.name, "trial", [("a", 20), ("b", 80)]) }
  loaded = Fleet.from_json(fleet.to_json())
  decision = loaded.decide("0", 7, (_, _) => true, id => "{id}", bytes => xxh.xxh64(bytes))
  if loaded != fleet or decision.exposures().size != 10_000 { panic("a split was lost") }
}

// Every bucket has an arm of its own, and then goes to one of the many that were at 0%.
fn many_arms() {
  arms = List.filled_by(100_000, n => {
    Arm { name: "{n}", value: n >= 90_000, share: if n < 10_000 { 0.01 } else { 0 } }
  })

  rule = Rule<Bool, Int> { name: "trial", split: Split<Bool>.new("radio-1", arms) }
  var fleet = Fleet.build([Flag { name: "radio", default: false, rules: [rule] }])
  fleet.reweigh("radio", "trial", arms.map(arm => (arm.name, Percent.units(Int(arm.value)))))
  fleet.remove_arm("radio", "trial", "0")
  fleet = Fleet.from_json(fleet.to_json())
  for device in 0..1_000_000 {
    if not is_on(fleet, "radio", device) { panic("an arm at 0% has a device") }
  }
}

// Each experiment of a full layer has ten pinned devices, and the rest go by their buckets.
fn many_pins() {
  var layer = Layer.new("radio", "radio-1")
  for n in 0..10_000 { layer.add("{n}", 0.01) }
  experiment = Experiment { layer: "radio", name: "0" }
  rule = Rule<Bool, Int> { name: "trial", experiment, value: true }
  unpinned = Fleet.build([Flag { name: "radio", default: false, rules: [rule] }], [layer])

  var fleet = copy unpinned
  for device in 0..100_000 { fleet.pin("radio", "{device % 10_000}", "{device}") }
  fleet = Fleet.from_json(fleet.to_json())
  for device in 0..1_000_000 {
    expected = if device < 100_000 {
      device % 10_000 == 0
    } else {
      is_on(unpinned, "radio", device)
    }

    if is_on(fleet, "radio", device) != expected { panic("device {device} is in the wrong place") }
  }

  keys = fleet.pinned_keys("radio", "0")
  if keys != List.filled_by(10, n => "{n * 10_000}") { panic("the pins are out of order") }
  for key in keys { fleet.unpin("radio", "0", key) }
  if not fleet.pinned_keys("radio", "0").is_empty() { panic("a pin was left") }
}

fn main() {
  start = Clock.monotonic()
  long_chain()
  Log.line("a chain of 100,000 flags: done at {Clock.monotonic() - start}")
  long_circle()
  Log.line("a circle of 100,000 flags: done at {Clock.monotonic() - start}")
  full_layer()
  Log.line("a layer of 10,000 experiments: done at {Clock.monotonic() - start}")
  million_devices()
  Log.line("a million devices: done at {Clock.monotonic() - start}")
  many_splits()
  Log.line("10,000 splits: done at {Clock.monotonic() - start}")
  many_arms()
  Log.line("a split of 100,000 arms: done at {Clock.monotonic() - start}")
  many_pins()
  Log.line("100,000 pins: done at {Clock.monotonic() - start}")
}
