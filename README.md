# featureflags
Typed feature flags that give the reason for every decision. A flag picks a value of your own type by its prerequisites, its ordered rules and its default. A rule can be limited to a percentage rollout, which widens without dropping anyone, or to an experiment, which shares no subject with the others in its layer.

Add the package with `stet add DIR acme/featureflags`, where DIR is this folder. Then:

```stet
import acme/featureflags { Config, Experiment, Flag, Layer, Rollout, Rule }
import xxh

type Design = classic | one_page | express
type Condition = staff | country(Text)
data Shopper { id: Int, country: Text, is_staff: Bool = false }

fn holds(condition: Condition, shopper: Shopper) -> Bool {
  match condition {
    :staff => shopper.is_staff
    :country(country) => shopper.country == country
  }
}

fn main() {
  var pages = Layer.new("pages", salt: "pages-1")
  pages.add("fast-lane", 20)

  trial = Experiment { layer: "pages", name: "fast-lane" }
  ramp = Rollout { percent: 10, salt: "checkout-1" }
  checkout = Flag<Design, Condition> {
    name: "checkout",
    default: :classic,
    rules: [
      Rule { name: "staff", when: [:staff], value: :express },
      Rule { name: "trial", experiment: trial, value: :express },
      Rule { name: "ramp", when: [:country("NZ")], rollout: ramp, value: :one_page },
    ],
  }

  var config = Config<Design, Condition>.build([checkout], [pages])
  config.widen("checkout", "ramp", 75)

  ann = Shopper { id: 7, country: "NZ" }
  decision = config.decide("checkout", ann, holds, each => "{each.id}", bytes => xxh.xxh64(bytes))
  if decision.value() == :one_page { Console.print("Ann gets the one-page checkout.") }
  Console.print("{decision}")
}
```
```text
Ann gets the one-page checkout.
checkout is one_page by rule "ramp"
  rule "staff": condition staff doesn't hold
  rule "trial": outside experiment fast-lane; bucket 5425 of layer pages is free
  rule "ramp": matched; rollout bucket 5120, where 75.00% takes those below 7500
```
demo/main.stet is a longer program, with a prerequisite and two experiments.

## Calls
| Call | What it does |
|-|-|
| `Config.build(flags, layers)` | Checks a configuration. It rejects a missing or circular prerequisite, a missing experiment and a repeated name. |
| `config.decide(flag, context, holds, key_of, hash)` | Returns a `Decision`, or fails if there's no such flag. |
| `config.widen(flag, rule, percent)` | Widens a rollout to that total. It refuses to narrow one. |
| `config.grow(layer, experiment, percent)` | Grows an experiment to that total, into free buckets, or refuses. |
| `config.to_json()`, `Config.from_json(text)` | Saves and loads a configuration, if your two types are `Json`. Saving refuses a value or a condition that couldn't be loaded. |
| `Layer.new(name, salt)`, `add`, `grow`, `remove` | Makes a layer, and starts, grows or ends an experiment in it. |
| `layer.share(experiment)`, `free()`, `owner(bucket)` | Says how a layer is divided. |

For any other change, such as a rollback or a new experiment, edit `config.flags.values()` and `config.layers.values()`, and build again from those.

A `Decision` prints as above, and is also plain data (decision.stet). Its `verdict` has the reason, each prerequisite, and each rule that was tried, with its buckets. Its `upstream` has a verdict for each flag that this one depends on.

## Using it well
- **Keep keys, salts and the hash fixed.** Changing one reshuffles the subjects. Flags that share a layer need the same kind of key. `key_of` may return none, and that subject is then in no rollout or experiment.
- **Keep a layer in one Config, and grow it in one place.** A Config has its own copy of each layer. Two copies that grow separately give out the same free buckets, which puts subjects in two experiments. Other servers or devices should load what that one place saves.
- **Save a layer once it has changed.** An experiment's buckets depend on the order in which things grew, so a layer that's made again from today's percentages may move subjects between experiments.
- **Mark your own types as saved,** with `is Json { is_saved = true }`. Otherwise `stet accept` doesn't record them, and nothing warns you that renaming a case makes a saved configuration unreadable. Only what their JSON holds is saved, so a `skip` field or the spaces in a `RawJson` won't come back.
- **Percentages go in steps of 0.01,** as there are 10,000 buckets. The share of subjects is approximate, and only as even as your hash. A layer takes about 160 KB of memory, however little of it is used.
- **To split an experiment into two arms,** give it two rules, the first with a 50% rollout as well. Nobody changes arm when it grows.
- **For flags of several types,** make `Value` a variant, such as `design(Design) | limit(Int)`. A Config for each type works only if they share no layer.

## What's proved
**Deciding**
- A flag has the value of the first rule that takes the subject in, if every prerequisite is met, and otherwise its default. The same goes for every flag that it depends on.
- A decision's data names the prerequisites, rules and buckets that were really used, and the first thing that kept the subject out of each rule. Its `upstream` has just the flags that this one depends on, each after its own prerequisites.
- `decide` ends without a panic, if your three functions do. It fails only for an unknown flag.
- A bucket is worked out by the formula in NOTES.md, for every salt and key.
- No subject gets values from two experiments of one layer, in one configuration.

**Widening and growing**
- `widen` succeeds exactly when the rollout exists and wouldn't narrow, and changes nothing but that one percentage. Whoever is in any rollout is still in it.
- After a widening, a subject gets that flag's value from the widened rule, or else just as it did before. So whoever got it from that rule still does. A flag that depends on this one may change with it.
- An experiment is added or grown exactly when the request is valid and there's room. It then has the share that was asked for, and has taken only the lowest free buckets, so nobody leaves any experiment.
- Removing an experiment frees its buckets, and no others.
- No change to a layer alters its name or its salt, or adds or drops another experiment, even one at 0%. `config.grow` leaves the flags and the other layers as they were.
- A refused request changes nothing, and `widen`, `add`, `grow` and `remove` never panic.

**Building**
- A configuration holds the flags and layers that it was given, and no others. It has no missing or circular prerequisite, no missing experiment, and no two rules of a flag with one name. That stays true as it widens and grows.
- `build` refuses two flags or two layers with one name, even the very same one given twice.
- `build` refuses only for a fault that's really there, and its error names that fault. So it never refuses a sound configuration. Circles are found by Stet's graph package, and that one is real is checked on every call that reports it: `build` would panic on a false one.

**Saving and loading,** up to the records that are written as JSON
- A layer's record is always accepted, and gives back the same name, salt and experiments, with the same owner for each bucket. Any other record of a layer is refused exactly when it lists a bucket twice.
- Making a configuration's record, and loading one, keep its layers, and each flag's name, the flags that it needs, and its rules in order, with their names, experiments and rollouts.

Apart from those about ending and panics, the proofs cover calls that return, and none covers running out of memory. They're checked with Int values, conditions and contexts, for any three functions that you could pass (proved.stet), and those about a configuration's record with a sample type. They assume the claims of Stet's own packages. The compiler makes sure that your functions have no effects, and the package reads no clock and keeps no hidden state, so the same configuration and context give the same decision.

## What's only tested
- That the JSON text reads back as the records that were written, that your values and conditions come back the same, and that a saved configuration is always accepted. That each value and condition can be read back is checked on every call of `to_json`. One test restarts after every change, and compares with a configuration that was never saved.
- That calls other than `decide` end, and that those not named above don't panic. `build` does panic on more than 2^30 flags or prerequisites.
- Which error `widen`, `add`, `grow` and `remove` give when they refuse.
- How close percentages come, and the wording of explanations and errors.

Building and deciding are also compared with a plain model. test/large.stet runs a chain and a circle of 100,000 prerequisites, a layer of 10,000 experiments and a million decisions, in about a second.
