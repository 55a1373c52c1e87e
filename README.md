# featureflags
Typed feature flags that give the reason for every decision. A flag picks a value of your own type by its prerequisites, its ordered rules and its default. A rule can be limited to a percentage rollout, which widens without dropping anyone, or to an experiment, which shares no subject with the others in its layer.

Add the package with `stet add DIR acme/featureflags`, where DIR is this folder. Then:

```stet
import acme/featureflags { Config, Experiment, Flag, Layer, Rollout, Rule }
import xxh

type Design = classic | one_page | express
type Condition = staff | country(Text)
data Shopper { id: Int, country: Text, is_staff: Bool = false }

fn holds(condition: Condition, shopper: Shopper) -> Bool {
  match condition {
    :staff => shopper.is_staff
    :country(country) => shopper.country == country
  }
}

fn main() {
  var pages = Layer.new("pages", salt: "pages-1")
  pages.add("fast-lane", 20)

  trial = Experiment { layer: "pages", name: "fast-lane" }
  ramp = Rollout { percent: 10, salt: "checkout-1" }
  checkout = Flag<Design, Condition> {
    name: "checkout",
    default: :classic,
    rules: [
      Rule { name: "staff", when: [:staff], value: :express },
      Rule { name: "trial", experiment: trial, value: :express },
      Rule { name: "ramp", when: [:country("NZ")], rollout: ramp, value: :one_page },
    ],
  }

  var config = Config<Design, Condition>.build([checkout], [pages])
  config.widen("checkout", "ramp", 75)

  ann = Shopper { id: 7, country: "NZ" }
  decision = config.decide("checkout", ann, holds, each => "{each.id}", bytes => xxh.xxh64(bytes))
  if decision.value() == :one_page { Console.print("Ann gets the one-page checkout.") }
  Console.print("{decision}")
}
```
```text
Ann gets the one-page checkout.
checkout is one_page by rule "ramp"
  rule "staff": condition staff doesn't hold
  rule "trial": outside experiment fast-lane; bucket 5425 of layer pages is free
  rule "ramp": matched; rollout bucket 5120, where 75.00% takes those below 7500
```
demo/main.stet is a longer program, with a prerequisite and two experiments.

## Calls
| Call | What it does |
|-|-|
| `Config.build(flags, layers)` | Checks a configuration. It rejects a missing or circular prerequisite, a missing experiment and a repeated name. |
| `config.decide(flag, context, holds, key_of, hash)` | Returns a `Decision`, or fails if there's no such flag. |
| `config.widen(flag, rule, percent)` | Widens a rollout to that total. It refuses to narrow one. |
| `config.grow(layer, experiment, percent)` | Grows an experiment to that total, into free buckets, or refuses. |
| `config.to_json()`, `Config.from_json(text)` | Saves and loads a configuration, if your two types are `Json`. |
| `Layer.new(name, salt)`, `add`, `grow`, `remove` | Makes a layer, and starts, grows or ends an experiment in it. |
| `layer.share(experiment)`, `free()`, `owner(bucket)` | Says how a layer is divided. |

For any other change, such as a rollback or a new experiment, edit `config.flags.values()` and `config.layers.values()`, and build again from those.

A `Decision` prints as above, and is also plain data (decision.stet). Its `verdict` has the reason, each prerequisite, and each rule that was tried, with its buckets. Its `upstream` has a verdict for each flag that this one depends on.

## Using it well
- **Keep keys, salts and the hash fixed.** Changing one reshuffles the subjects. Flags that share a layer need the same kind of key. `key_of` may return none, and that subject is then in no rollout or experiment.
- **Save a layer once it has changed.** An experiment's buckets depend on the order in which things grew, so a layer that's made again from today's percentages may move subjects between experiments.
- **Percentages go in steps of 0.01,** as there are 10,000 buckets. The share of subjects is approximate, and only as even as your hash.
- **To split an experiment into two arms,** give it two rules, the first with a 50% rollout as well. Nobody changes arm when it grows.
- **For flags of several types,** make `Value` a variant, such as `design(Design) | limit(Int)`, or keep a Config for each type.

## What's proved
- A flag has the value of the first rule that takes the subject in, if every prerequisite is met, and otherwise its default. The same goes for every flag that it depends on.
- A decision's data names the prerequisites, rules and buckets that were really used.
- Whoever is in a rollout is still in it after any call of `widen`.
- No subject gets values from two experiments of one layer, in one configuration.
- An experiment is added or grown exactly when the request is valid and there's room. It then has the share that was asked for, and has taken only free buckets, so nobody leaves any experiment. A refused request changes nothing.
- A configuration that's built holds the flags and layers that it was given, and has no missing or circular prerequisite.

The proofs cover calls that return. They're checked with Int values, conditions and contexts, for any three functions that you could pass (proved.stet). The compiler makes sure that those functions have no effects, and the package reads no clock and keeps no hidden state, so the same configuration and context give the same decision.

These are only tested: that every sound configuration is accepted, that `decide` ends without a panic, that widening a flag leaves its own prerequisites met, how a bucket is worked out from the hash, how close percentages come, the wording of explanations and errors, and saving and loading. Building and deciding are also compared with a plain model. test/large.stet runs a chain of 100,000 prerequisites, a layer of 10,000 experiments and a million decisions, in about a second.
