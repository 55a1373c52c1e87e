# featureflags
Typed feature flags that give the reason for every decision. A flag picks a value of your own type by its prerequisites, its ordered rules and its default. A rule can be limited to a percentage rollout, which widens without dropping anyone, or to an experiment, which shares no subject with the others in its layer. It can also split its subjects between weighted arms, which keep them. A tester's key can be pinned to an experiment.

Add the package with `stet add DIR acme/featureflags`, where DIR is this folder. Then:

```stet
import acme/featureflags { Config, Experiment, Flag, Layer, Rollout, Rule }
import xxh

type Design = classic | one_page | express
type Condition = staff | country(Text)
data Shopper { id: Int, country: Text, is_staff: Bool = false }

fn holds(condition: Condition, shopper: Shopper) -> Bool {
  match condition {
    :staff => shopper.is_staff
    :country(country) => shopper.country == country
  }
}

fn main() {
  var pages = Layer.new("pages", salt: "pages-1")
  pages.add("fast-lane", 20)

  trial = Experiment { layer: "pages", name: "fast-lane" }
  ramp = Rollout { percent: 10, salt: "checkout-1" }
  checkout = Flag<Design, Condition> {
    name: "checkout",
    default: :classic,
    rules: [
      Rule { name: "staff", when: [:staff], value: :express },
      Rule { name: "trial", experiment: trial, value: :express },
      Rule { name: "ramp", when: [:country("NZ")], rollout: ramp, value: :one_page },
    ],
  }

  var config = Config<Design, Condition>.build([checkout], [pages])
  config.widen("checkout", "ramp", 75)

  ann = Shopper { id: 7, country: "NZ" }
  decision = config.decide("checkout", ann, holds, each => "{each.id}", bytes => xxh.xxh64(bytes))
  if decision.value() == :one_page { Console.print("Ann gets the one-page checkout.") }
  Console.print("{decision}")
}
```
```text
Ann gets the one-page checkout.
checkout is one_page by rule "ramp"
  rule "staff": condition staff doesn't hold
  rule "trial": outside experiment fast-lane; bucket 5425 of layer pages is free
  rule "ramp": matched; rollout bucket 5120, where 75.00% takes those below 7500
```
demo/main.stet is a longer program, with a prerequisite and two experiments.

## Splits and exposures
To trial several values, give a rule a `split` in place of its `value`. Its conditions, experiment and rollout decide who is taken in, and the split decides which arm they get, so nobody changes arm as the trial ramps up. With `Arm` and `Split` imported too:

```stet
fn main() {
  designs = Split<Design>.new("designs-1", [
    Arm { name: "a", value: :classic, share: 50 },
    Arm { name: "b", value: :one_page, share: 30 },
    Arm { name: "c", value: :express, share: 20 },
  ])

  ramp = Rollout { percent: 75, salt: "checkout-1" }
  checkout = Flag<Design, Condition> {
    name: "checkout",
    default: :classic,
    rules: [Rule { name: "designs", rollout: ramp, split: designs }],
  }

  var config = Config<Design, Condition>.build([checkout])
  ann = Shopper { id: 7, country: "NZ" }
  decision = config.decide("checkout", ann, holds, each => "{each.id}", bytes => xxh.xxh64(bytes))
  Console.print("{decision}")
  for exposure in decision.exposures() { Console.print("{exposure}") }

  // Arm a gives its highest buckets to arm c, and nobody else moves.
  config.reweigh("checkout", "designs", [("a", 20), ("b", 30), ("c", 50)])
}
```
```text
checkout is classic by rule "designs"
  rule "designs": matched; rollout bucket 5120, where 75.00% takes those below 7500; split bucket 4264 belongs to arm a
flag checkout, rule designs, arm a
```
There's an exposure for each flag in the decision whose value came from a rule with an experiment or a split. Those of the flags that this one depends on come first, even if a prerequisite was unmet. Each is plain data (decision.stet), which you can print or give to `json.encode`.

## Pins
To let a tester go through an experiment as a shopper would, even while it's at 0%, pin their key to it. At the end of the first example:

```stet
config.pin("pages", "fast-lane", "7")
pinned = config.decide("checkout", ann, holds, each => "{each.id}", bytes => xxh.xxh64(bytes))
Console.print("{pinned}")
Console.print("{config.pinned_keys("pages", "fast-lane")}")
config.unpin("pages", "fast-lane", "7")
```
```text
checkout is express by rule "trial"
  rule "staff": condition staff doesn't hold
  rule "trial": matched; pinned to fast-lane in layer pages
["7"]
```
- A pinned key is in that experiment whatever its bucket, for every rule that names it. Prerequisites, conditions, the rollout and the split apply as usual, and so does the exposure. Keys match exactly, and a pin takes no bucket.
- **It's out of the layer's other experiments,** even the one that holds its bucket, since nobody may be in two. Their rules print `outside experiment search; pinned to fast-lane in layer pages`. To move a pin within a layer, unpin it first.
- In a decision's data, the rule's `Attempt` has the experiment in `pin`, and no `layer` bucket.
- Pins belong to the layer, so they're saved with it, and kept when you build again from `config.layers.values()`. A version of this package from before pins refuses a file that has any, so update the readers first.

## Rolling back
To pull an experiment back, shrink it to a smaller total, down to 0%:

```stet
config.shrink("pages", "fast-lane", 10)
```
It keeps its lowest buckets and its pins, and its other buckets become free. So nobody enters it, and nobody moves in or out of another experiment.
- **Growing it again may take in different subjects.** It then gets the lowest free buckets, which needn't be those that it gave up.
- **Don't roll back by `remove` and `add`.** That gives it the lowest free buckets too, which can replace all of its subjects.

## Calls
| Call | What it does |
|-|-|
| `Config.build(flags, layers)` | Checks a configuration. It rejects a missing or circular prerequisite, a missing experiment, a repeated name, and a rule with both a value and a split, or neither. |
| `config.decide(flag, context, holds, key_of, hash)` | Returns a `Decision`, or fails if there's no such flag. |
| `config.widen(flag, rule, percent)` | Widens a rollout to that total. It refuses to narrow one. |
| `config.grow(layer, experiment, percent)` | Grows an experiment to that total, into free buckets, or refuses. |
| `config.shrink(layer, experiment, percent)` | Shrinks an experiment to that total. It refuses a larger one, and the present one changes nothing. |
| `config.pin(layer, experiment, key)`, `unpin(layer, experiment, key)` | Pins a key, unless it's pinned to another experiment of that layer, or unpins one that's pinned to this one. Pinning a key again changes nothing. |
| `config.pinned_keys(layer, experiment)` | Lists an experiment's keys in the order that they were pinned. This and `unpin` take time in proportion to the layer's pins. |
| `Split.new(salt, arms)` | Makes a split. It refuses a repeated name, and shares that don't add up to 100. |
| `config.reweigh(flag, rule, shares)` | Gives every arm its new share. Each arm that shrinks gives up its highest buckets, and those that grow, in the split's order, each take the lowest of them. |
| `config.add_arm(flag, rule, arm, value)`, `remove_arm(flag, rule, arm)` | Adds an arm, last and at 0%, or removes one that's at 0%. |
| `config.shares(flag, rule)`, `split.owner(bucket)` | Says how a split is divided. |
| `decision.exposures()` | Lists the experiments and arms that gave the subject its values. |
| `config.to_json()`, `Config.from_json(text)` | Saves and loads a configuration, if your two types are `Json`. Saving refuses a value or a condition that couldn't be loaded. |
| `Layer.new(name, salt)`, `add`, `grow`, `shrink`, `remove` | Makes a layer, and starts, grows, shrinks or ends an experiment in it. It refuses to end one that has pinned keys. |
| `layer.share(experiment)`, `free()`, `owner(bucket)` | Says how a layer is divided. |

For any other change, such as a narrower rollout or a new experiment, edit `config.flags.values()` and `config.layers.values()`, and build again from those.

A `Decision` prints as above, and is also plain data (decision.stet). Its `verdict` has the reason, each prerequisite, and each rule that was tried, with its buckets and any pin. Its `upstream` has a verdict for each flag that this one depends on.

A rule's `outcome` has the condition that failed as `failed_condition(Frozen<Condition>)`, which is shared with the configuration and can outlive it. A pattern sees through that, as in `outcome is :failed_condition(:staff)`, and so does a call such as `holds(condition, shopper)`. To use `==`, write `:failed_condition(Frozen.of(:staff))`.

## How values and conditions print
Each prints as its type does. If that would be nothing, begin or end with a space, or hold a line feed or a carriage return, it's put in double quotes, with `\n`, `\r`, `\"` and `\\` for those characters. So no value or condition adds a line:
```text
footer is "Sale\n\"now\"" by default, as prerequisite banner isn't met
  prerequisite banner: not met, as it's "" and not " "
banner is "" by default, as no rule matched
```
The names of flags, rules, layers, experiments and arms print just as they are.

An optional prints as what it holds, or as `none`. Since an optional isn't `Shown`, a generic function of yours that prints a decision has to ask for this package's `Printable` in place of `Shown`, as in `<Value: Owned + Equal + Printable>`. Every type that's `Shown` meets it, with nothing to write.

## Large conditions and values
A condition can be as large as you like, such as a plain Set of ids, since deciding never copies one. Printing a decision does print all of each condition that failed. A configuration keeps each condition twice, once in `flags` and once for decisions to share.

Sharing a condition updates a count, which cores have to take turns at. Four cores that did nothing but decide from one configuration took about 0.5 µs longer for each condition that failed. To avoid that, `build` or load a configuration for each core.

The size of a value makes no difference unless the decision gives or compares it. **One that it does give or compare costs time:**
- A decision copies the value that each of its flags gets, including those that it depends on, and the value that each of their prerequisites asks for. For a table of 10,000 prices, each copy takes about 120 µs. To avoid that, keep the table in a `Frozen`, as in `prices(Frozen<Map<Text, Int>>)`, which is shared and not copied.
- A prerequisite compares two values, and two equal tables are compared entry by entry, even in a `Frozen`. To avoid that, have it ask for a small value, such as `on`.

## Using it well
- **Keep keys, salts and the hash fixed.** Changing one reshuffles the subjects. Flags that share a layer need the same kind of key. `key_of` may return none, and that subject is then in no rollout, experiment or split.
- **Keep a layer in one Config, and grow or shrink it in one place.** A Config has its own copy of each layer. Two copies that grow separately give out the same free buckets, which puts subjects in two experiments. Other servers or devices should load what that one place saves.
- **Save a layer or a split once it has changed.** Who holds a bucket depends on the order of the changes, so one that's made again from today's percentages, by `Layer.new` or `Split.new`, may move subjects between experiments or arms.
- **Mark your own types as saved,** with `is Json { is_saved = true }`. Otherwise `stet accept` doesn't record them, and nothing warns you that renaming a case makes a saved configuration unreadable. Only what their JSON holds is saved, so a `skip` field or the spaces in a `RawJson` won't come back.
- **Percentages go in steps of 0.01,** as there are 10,000 buckets. The share of subjects is approximate, and only as even as your hash. A layer takes about 160 KB of memory, however little of it is used. A split takes 16 bytes for each run of buckets that one arm holds, so with its arms it's usually under 1 KB.
- **Give each split its own salt.** Splits that share one give each subject the same bucket, so their arms aren't independent.
- **If `Value` is itself optional,** write a rule's value as `some(x)`, such as `some(none)`. A plain `value: none` means that the rule has no value.
- **For flags of several types,** make `Value` a variant, such as `design(Design) | limit(Int)`. A Config for each type works only if they share no layer.

## What's proved
**Deciding**
- If every prerequisite is met, a flag gets its value from the first rule that takes the subject in. If that rule has a split, it's the value of the subject's arm. Otherwise the flag has its default. The same goes for every flag that it depends on.
- A decision's data names the prerequisites, rules, buckets, pins and arms that were really used, and the first thing that kept the subject out of each rule. Its `upstream` has just the flags that this one depends on, each after its own prerequisites.
- `decide` ends without a panic, if your three functions do. It fails only for an unknown flag.
- A bucket is worked out by the formula in NOTES.md, for every salt and key.
- Within one configuration, no key gets values from two experiments of one layer, whether or not it's pinned.
- A flag in a decision has an exposure exactly when its value came from a rule with an experiment or a split. It names that rule, its experiment, which the subject is in, and the arm that gave the value. The exposures are in the order of `upstream`, with the flag that was asked for last.
- The step that quotes a value or a condition leaves no line feed or carriage return in any text. That an explanation puts each of them through that step is only tested.

**Any change**
- A call that's refused leaves the configuration or the layer as it was.
- No call that changes a configuration or a layer panics, and nor do `Split.new`, `shares`, `pinned_keys` and `exposures`.

**Widening, growing and shrinking**
- `widen` succeeds exactly when the rollout exists and wouldn't narrow, and changes nothing but that one percentage. Whoever is in any rollout is still in it.
- After a widening, a subject gets that flag's value from the widened rule, or else just as it did before. So whoever got it from that rule still does. A flag that depends on this one may change with it.
- An experiment is added exactly when its name is new and there's room. It's grown exactly when it exists, wouldn't shrink and there's room. It then has the share that was asked for, and has taken only the lowest free buckets, so nobody leaves any experiment.
- An experiment is shrunk exactly when it exists and wouldn't grow. It then has the share that was asked for, in the lowest of the buckets that it held, and the rest of them are free. Nobody enters any experiment, and nobody leaves another.
- An experiment is removed exactly when it's there and has no pinned keys. That frees its buckets, and no others.
- No change to a layer alters its name or its salt, or adds or drops another experiment, even one at 0%. Adding, growing, shrinking and removing leave its pins alone. `config.grow` and `config.shrink` leave the flags and the other layers as they were, and put nobody in another experiment.

**Pins**
- A pinned key is in its experiment, and in no other of that layer. No call that changes a configuration ends that, except unpinning that very key.
- Pinning or unpinning a key changes no experiment's share or buckets, and nothing in a decision for a subject that has another key, or none.
- `pin` succeeds exactly when the experiment exists and the key isn't pinned to another in that layer. A new pin goes last, and a repeated one leaves the layer as it was. `unpin` succeeds exactly when the key is pinned to that experiment, and keeps the other pins in order.
- `pinned_keys` succeeds exactly when the experiment exists, and gives just its keys, in that order.

**Splits**
- Every bucket of a split belongs to one of its arms, each arm holds exactly its share, and their names differ.
- `Split.new` succeeds exactly when the names differ and the shares add up to 100. The arms then hold consecutive buckets from 0, in their order.
- `reweigh` succeeds exactly when the split exists, each of its arms is named once, nothing else is, and the shares add up to 100. Each arm then has the share that was asked for. Arms that shrank have given up their highest buckets, and those that grew, in the split's order, have each taken the lowest of them.
- `add_arm` succeeds exactly when the split exists and the name is new, and `remove_arm` when the arm is there and at 0%. Each changes just that arm, and moves nobody.
- No call that changes a configuration changes a subject's arm in a split, except a reweighing of that split, and then only from an arm that shrank to one that grew.
- A change to a split touches nothing outside that split.
- `shares` gives each arm's name and share, in order.

**Building**
- A configuration holds the flags and layers that it was given, and no others. It has no missing or circular prerequisite, no missing experiment, and no two rules of a flag with one name. Each rule has a value or a split, and not both. That stays true through every change.
- `build` refuses two flags or two layers with one name, even the very same one given twice.
- `build` refuses only for a fault that's really there, and its error names that fault. So it never refuses a sound configuration. For a circle, this is checked on every call: `build` follows the circle before it reports it, and would panic if it weren't real.

**Saving and loading**

Saving turns a configuration into plain records, and then writes those as JSON. Only the step to and from the records is proved. So the rules above hold across a restart only as far as this list goes, and the rest of a restart is tested.
- A saved layer is always accepted. It comes back with the same name, salt and experiments, the same owner for each bucket, and the same pins in the same order. Making its record and reading that back both end, without a panic. Only running out of memory is left out.
- A saved split is always accepted. It comes back with the same salt and arms, and the same arm for each bucket.
- If you edit a file and it still reads as records, a layer is refused exactly when it lists a bucket twice, pins a key twice, or pins one to an experiment that it doesn't have. A split is refused exactly when it leaves a bucket out, or lists a bucket or an arm twice.
- If a configuration saves and loads, it keeps its layers and its flags. Each flag keeps the names of its prerequisites, and its rules in order. Each rule keeps its name, experiment and rollout, and its split's salt, arm names and buckets.

**Where the proofs stop**
- Except where a rule says that a call ends or doesn't panic, it only covers calls that return. None covers running out of memory, or how long a call takes.
- They're checked with sample types for values, conditions and contexts, such as Int and Bool, and not with yours. They cover any three functions that you could pass to `decide` (proved.stet).
- They assume the claims of Stet's own packages.

It's the compiler, and not a proof, that makes the same configuration and context give the same decision. It makes sure that your functions have no effects, and the package reads no clock and keeps no hidden state. The compiler also makes sure that deciding copies no condition.

## What's only tested
- The rest of a restart: that the JSON text reads back as it was written, that a saved configuration always loads, and that flags and exposures keep their order. One test restarts after every change, and compares with a configuration that was never saved.
- That your values and conditions come back the same, including each flag's default and the value that a prerequisite asks for. `to_json` checks on every call that each of them can be read back.
- That calls end and don't panic, where the rules above don't say so. `build` does panic on more than 2^30 flags or prerequisites.
- Which error `Split.new`, or a call that changes a configuration or a layer, gives when it refuses.
- How close percentages come, and the wording of explanations and errors, including what's quoted and how an optional prints.
- That large conditions and values don't slow a decision that has no use for them. tests/costs.tests counts the bytes that deciding allocates, and test/large_data.stet times it.

Building, deciding, exposures, pins and changes to a split are also compared with plain models. test/large.stet runs a chain and a circle of 100,000 prerequisites, a layer of 10,000 experiments, a million decisions, 10,000 splits, a split of 100,000 arms and 100,000 pins, in about three seconds.
