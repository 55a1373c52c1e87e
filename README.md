# featureflags
This package gives a Stet program typed feature flags that explain every decision. A shop could use it to trial checkout designs, and a fleet of devices could use it to stage new firmware.

A *flag* picks a value of your own type for a *subject*, such as a shopper or a device. If the flag's prerequisites are met, the first of its rules that takes the subject in gives the value, and otherwise the flag has its default. A rule can ask for conditions of your own, and can be limited to a *rollout* or an *experiment*. A rollout is a percentage of subjects that widens without dropping anyone. An experiment is a share of a *layer*, and has no subject in common with the other experiments of that layer. Both work by hashing the subject's key into one of 10,000 *buckets*.

## Deciding a flag
In your project, run `stet add DIR acme/featureflags`, where DIR is this folder. Then describe your flags, check them once with `Config.build`, and call `decide` for each subject. You pass it three functions, which test a condition, give the subject's key and hash some bytes.

Each example here that shows its output is a whole program. To try one, save it as src/main.stet, and run `stet run`.

```stet
import acme/featureflags { Config, Experiment, Flag, Layer, Rollout, Rule }
import xxh

type Design = classic | one_page | express
type Condition = staff | country(Text)
data Shopper { id: Int, country: Text, is_staff: Bool = false }

fn holds(condition: Condition, shopper: Shopper) -> Bool {
  match condition {
    :staff => shopper.is_staff
    :country(country) => shopper.country == country
  }
}

fn main() {
  var pages = Layer.new("pages", salt: "pages-1")
  pages.add("fast-lane", 20)

  trial = Experiment { layer: "pages", name: "fast-lane" }
  ramp = Rollout { percent: 10, salt: "checkout-1" }
  checkout = Flag<Design, Condition> {
    name: "checkout",
    default: :classic,
    rules: [
      Rule { name: "staff", when: [:staff], value: :express },
      Rule { name: "trial", experiment: trial, value: :express },
      Rule { name: "ramp", when: [:country("NZ")], rollout: ramp, value: :one_page },
    ],
  }

  var config = Config<Design, Condition>.build([checkout], [pages])
  config.widen("checkout", "ramp", 75)

  ann = Shopper { id: 7, country: "NZ" }
  decision = config.decide("checkout", ann, holds, each => "{each.id}", bytes => xxh.xxh64(bytes))
  if decision.value() == :one_page { Console.print("Ann gets the one-page checkout.") }
  Console.print("{decision}")
}
```
```text
Ann gets the one-page checkout.
checkout is one_page by rule "ramp"
  rule "staff": condition staff doesn't hold
  rule "trial": outside experiment fast-lane; bucket 5425 of layer pages is free
  rule "ramp": matched; rollout bucket 5120, where 75.00% takes those below 7500
```
For a longer program, with a prerequisite and two experiments, run `stet run demo/main.stet` in this folder.

## Splits and exposures
To trial several values, give a rule a `split` in place of its `value`. Its conditions, experiment and rollout decide who is taken in, and the split decides which arm they get, so nobody changes arm as the trial ramps up. An *exposure* records which experiment and arm a subject saw.

```stet
import acme/featureflags { Arm, Config, Flag, Rollout, Rule, Split }
import xxh

type Design = classic | one_page | express

fn main() {
  designs = Split<Design>.new("designs-1", [
    Arm { name: "a", value: :classic, share: 50 },
    Arm { name: "b", value: :one_page, share: 30 },
    Arm { name: "c", value: :express, share: 20 },
  ])

  // No rule here has a condition, so any type and any test will do for those.
  ramp = Rollout { percent: 75, salt: "checkout-1" }
  checkout = Flag<Design, Text> {
    name: "checkout",
    default: :classic,
    rules: [Rule { name: "designs", rollout: ramp, split: designs }],
  }

  var config = Config<Design, Text>.build([checkout])
  decision = config.decide("checkout", 7, (_, _) => true, id => "{id}", bytes => xxh.xxh64(bytes))
  Console.print("{decision}")
  for exposure in decision.exposures() { Console.print("{exposure}") }

  // Arm a gives its highest buckets to arm c, and nobody else moves.
  config.reweigh("checkout", "designs", [("a", 20), ("b", 30), ("c", 50)])
}
```
```text
checkout is classic by rule "designs"
  rule "designs": matched; rollout bucket 5120, where 75.00% takes those below 7500; split bucket 4264 belongs to arm a
flag checkout, rule designs, arm a
```
There's an exposure for each flag in the decision whose value came from a rule with an experiment or a split, even if a prerequisite was unmet. Each is plain data (decision.stet), which you can print or give to `json.encode`.

The flags that this one depends on come first, in the order of the decision's `upstream`, and the flag that you asked for is last. **That order can follow the order in which you gave the flags to `build`,** so two configurations that are `==` may list `upstream` and the exposures differently. The values are the same either way, and saving and loading keeps the order.

## Pins
To let a tester go through an experiment as a shopper would, even while it's at 0%, pin their key to it.

```stet
import acme/featureflags { Config, Experiment, Flag, Layer, Rule }
import xxh

type Design = classic | one_page | express

fn main() {
  var pages = Layer.new("pages", salt: "pages-1")
  pages.add("fast-lane", 0)

  trial = Experiment { layer: "pages", name: "fast-lane" }
  checkout = Flag<Design, Text> {
    name: "checkout",
    default: :classic,
    rules: [Rule { name: "trial", experiment: trial, value: :express }],
  }

  var config = Config<Design, Text>.build([checkout], [pages])
  config.pin("pages", "fast-lane", "7")
  decision = config.decide("checkout", 7, (_, _) => true, id => "{id}", bytes => xxh.xxh64(bytes))
  Console.print("{decision}")
  Console.print("{config.pinned_keys("pages", "fast-lane")}")

  // From here on, the key goes by its bucket again.
  config.unpin("pages", "fast-lane", "7")
}
```
```text
checkout is express by rule "trial"
  rule "trial": matched; pinned to fast-lane in layer pages
["7"]
```
- A pinned key is in that experiment whatever its bucket, for every rule that names it. Prerequisites, conditions, the rollout and the split apply as usual, and so does the exposure. Keys match exactly. A pin takes no bucket, and means nothing in any other layer.
- **It's out of the layer's other experiments,** even the one that holds its bucket, since nobody may be in two. Their rules print `outside experiment search; pinned to fast-lane in layer pages`. To move a pin within a layer, unpin it first.
- In a decision's data, the rule's `Attempt` has the experiment in `pin`, and no `layer` bucket.
- Pins belong to the layer, so they're saved with it, and kept when you build again from `config.layers.values()`.

## Rolling back
To pull an experiment back, shrink it to a smaller total, as in `config.shrink("pages", "fast-lane", 10)`. It can go down to 0%. It keeps its lowest buckets and its pins, and its other buckets become free. So nobody enters it, and nobody moves in or out of another experiment.
- **Growing it again may take in different subjects.** It then gets the lowest free buckets, which needn't be those that it gave up.
- **Don't roll back by `remove` and `add`.** That gives it the lowest free buckets too, which can replace all of its subjects.

## Saving and loading
If your two types are `Json`, then `config.to_json()` gives the text to save, and `Config<Design, Condition>.from_json(text)` loads it. Saving refuses a value or a condition that couldn't be loaded, such as one that's nested too deeply, or raw JSON that repeats a name. Loading checks the configuration as `build` does. It also refuses a layer that lists a bucket twice, pins a key twice or pins one to an experiment that it doesn't have, and a split that leaves a bucket out or lists a bucket or an arm twice.

- **Save a layer or a split once it has changed.** Who holds a bucket depends on the order of the changes, so one that's made again from today's percentages, by `Layer.new` or `Split.new`, may move subjects between experiments or arms.
- **Mark your own types as saved,** with `is Json { is_saved = true }`. Otherwise `stet accept` doesn't record them, and nothing warns you that renaming a case makes a saved configuration unreadable. Only what their JSON holds is saved, so a `skip` field or the spaces in a `RawJson` won't come back.

### Updating from an earlier version
Your code and your saved files need no change, and most programs have nothing to accept. But `stet accept` records this package's code for saving along with your types, so a program that last recorded them with one of the versions below gets `old-bytes` errors on updating. Its files are still readable, even where an error says that they may not be, and the command that's given is safe.

**From before pins,** it gets two errors about `Layer`:
```sh
stet accept src/main.stet from_deps/acme_featureflags/layer.Layer:same
```
That warns about going back to an earlier release, which only matters once you pin a key. A version from before pins refuses a file that has any, so update the readers first.

**From before splits,** which came earlier still, it gets one error about `Layer`, and two that ask whether `Flag` and `Rule` were renamed. The same warning then goes for splits too.
```sh
package=from_deps/acme_featureflags
stet accept src/main.stet $package/layer.Layer:same \
  $package/flag.Flag=$package/saved_config.SavedFlag $package/flag.Rule=$package/saved_config.SavedRule
```

**From fc4e7df,** the only version that has a file spans.stet, it gets two errors about `Layer` and one about `Split`, even if it vouched for both on updating to that version. A build takes minutes to report them, so it's quicker to accept as soon as you've updated:
```sh
stet accept src/main.stet from_deps/acme_featureflags/layer.Layer:same from_deps/acme_featureflags/split.Split:same
```
That warns that an earlier release "drops or refuses such data", but fc4e7df writes and reads just the same files.

If a type of your own has a `StandIn` that builds a configuration, Stet may ask about that type too. Add the word that its error gives, such as `src/main.Settings:same`, to the same command.

## Calls
A call that's refused says why, and changes nothing. A call that changes or lists something refuses a flag, rule, rollout, split, arm, layer or experiment that isn't there. A percentage is always the new total, and not an amount to add.

| Call | What it does |
|-|-|
| `Config.build(flags, layers)` | It checks a configuration. It refuses a missing or circular prerequisite, a missing experiment, and a rule with both a value and a split, or neither. It also refuses two flags, two layers or two rules of one flag that have the same name. |
| `config.decide(flag, context, holds, key_of, hash)` | It returns a `Decision`, or fails if there's no such flag. |
| `decision.exposures()` | It lists the experiments and arms that gave the subject its values. |
| `config.widen(flag, rule, percent)` | It widens a rollout. It refuses to narrow one. |
| `Layer.new(name, salt)`, `layer.add(experiment, percent)` | These make a layer, and start an experiment in its lowest free buckets, or at 0%. Adding refuses a name that's taken, and more than is free. |
| `config.grow(layer, experiment, percent)`, `layer.grow(experiment, percent)` | These grow an experiment into the lowest free buckets. They refuse a smaller total, and one that needs more than is free. |
| `config.shrink(layer, experiment, percent)`, `layer.shrink(experiment, percent)` | These free an experiment's highest buckets. They refuse a larger total, and the present one changes nothing. |
| `layer.remove(experiment)` | It ends an experiment, and frees its buckets for others. It refuses one that has pinned keys. |
| `layer.share(experiment)`, `layer.free()`, `layer.owner(bucket)` | These say how a layer is divided. |
| `config.pin(layer, experiment, key)` | It pins a key, unless that's pinned to another experiment of the layer. Pinning it to the same one again changes nothing. |
| `config.unpin(layer, experiment, key)` | It unpins a key, and refuses one that isn't pinned to that experiment. |
| `config.pinned_keys(layer, experiment)` | It lists an experiment's keys in the order that they were pinned, so one that's unpinned and pinned again goes last. |
| `Split.new(salt, arms)` | It makes a split, whose arms hold consecutive buckets from 0, in their order. A share may be 0. It refuses a repeated name, and shares that don't add up to exactly 100. |
| `config.reweigh(flag, rule, shares)` | It gives every arm its new share. You have to name each arm once, in any order, and the shares have to add up to 100. Each arm that shrinks gives up its highest buckets, and those that grow, in the split's order, each take the lowest of them. |
| `config.add_arm(flag, rule, arm, value)`, `config.remove_arm(flag, rule, arm)` | These add an arm with a new name, last and at 0%, or remove one that's at 0%. |
| `config.shares(flag, rule)`, `split.owner(bucket)` | These say how a split is divided. |

For any other change, such as a narrower rollout or a new experiment, edit `config.flags.values()` and `config.layers.values()`, and build again from those.

A `Decision` prints as above, and is also plain data (decision.stet). Its `verdict` has the reason, each prerequisite, and each rule that was tried, with its buckets and any pin. Its `upstream` has a verdict for each flag that this one depends on, each after its own prerequisites.

A rule's `outcome` has the condition that failed as `failed_condition(Frozen<Condition>)`, which is shared with the configuration and can outlive it. A pattern sees through that, as in `outcome is :failed_condition(:staff)`, and so does a call such as `holds(condition, shopper)`. To use `==`, write `:failed_condition(Frozen.of(:staff))`.

## How values and conditions print
Each prints as its type does. If that would be nothing, begin or end with a space, or hold a line feed or a carriage return, it's put in double quotes, with `\n`, `\r`, `\"` and `\\` for those characters. So no value or condition adds a line.

```stet
import acme/featureflags { Config, Flag, Prerequisite }
import xxh

fn main() {
  config = Config<Text, Text>.build([
    Flag { name: "banner", default: "" },
    Flag {
      name: "footer",
      default: "Sale\n\"now\"",
      prerequisites: [Prerequisite { flag: "banner", value: " " }],
    },
  ])

  decision = config.decide("footer", 7, (_, _) => true, id => "{id}", bytes => xxh.xxh64(bytes))
  Console.print("{decision}")
}
```
```text
footer is "Sale\n\"now\"" by default, as prerequisite banner isn't met
  prerequisite banner: not met, as it's "" and not " "
banner is "" by default, as no rule matched
```
The names of flags, rules, layers, experiments and arms print just as they are.

**A condition that failed is printed whole, so an explanation can show other people's details.** If the condition is a list of addresses, then the explanation for anyone who isn't on it has all of them, as in `condition Set { "ann@example.com", "bob@example.com" } doesn't hold`. Bear that in mind before you log an explanation, or show it to its subject.

An optional prints as what it holds, or as `none`. Since an optional isn't `Shown`, a generic function of yours that prints a decision has to ask for this package's `Printable` in place of `Shown`, as in `<Value: Owned + Equal + Printable>`. Every type that's `Shown` meets it, with nothing to write.

## Large conditions and values
A condition can be as large as you like, such as a plain Set of ids, since deciding never copies one. A configuration keeps each condition twice, once in `flags` and once for decisions to share.

Sharing a condition updates a count, which cores have to take turns at. Four cores that did nothing but decide from one configuration took about 0.5 µs longer for each condition that failed. To avoid that, `build` or load a configuration for each core.

The size of a value makes no difference unless the decision gives or compares it. **One that it does give or compare costs time:**
- A decision copies the value that each of its flags gets, including those that it depends on, and the value that each of their prerequisites asks for. For a table of 10,000 prices, each copy takes about 120 µs. To avoid that, keep the table in a `Frozen`, as in `prices(Frozen<Map<Text, Int>>)`, which is shared and not copied.
- A prerequisite compares two values, and two equal tables are compared entry by entry, even in a `Frozen`. To avoid that, have it ask for a small value, such as `on`.

## Using it well
- **Keep keys, salts and the hash fixed.** Changing one reshuffles the subjects. Flags that share a layer need the same kind of key. `key_of` may return none, and that subject is then in no experiment, no split and no rollout, even one of 100%.
- **Keep a layer in one Config, and grow or shrink it in one place.** A Config has its own copy of each layer. Two copies that grow separately give out the same free buckets, which puts subjects in two experiments, and nothing detects that. Other servers or devices should load what that one place saves.
- **Percentages go in steps of 0.01,** as there are 10,000 buckets. The share of subjects is approximate, and only as even as your hash. A layer takes about 160 KB of memory, however little of it is used. A split takes 16 bytes for each run of buckets that one arm holds, so with its arms it's usually under 1 KB.
- **Use pins for testers, and not as an allowlist.** `unpin` and `pinned_keys` take time in proportion to the layer's pins.
- **Give each split its own salt.** Splits that share one give each subject the same bucket, so their arms aren't independent.
- **If `Value` is itself optional,** write a rule's value as `some(x)`, such as `some(none)`. A plain `value: none` means that the rule has no value.
- **For flags of several types,** make `Value` a variant, such as `design(Design) | limit(Int)`. A Config for each type works only if they share no layer.

## What's proved
Stet proves these promises for every configuration, key and hash, within the limits of the next section.

1. **A subject gets the right value, and the true reason for it.** If every prerequisite is met, a flag gives the value of the first rule that takes the subject in, or of the subject's arm in that rule. Otherwise it gives its default. The decision's data names the prerequisites, rules, buckets, pins and arms that were really used, and its exposures are just the experiments and arms that gave its values. Each bucket comes from the formula in NOTES.md.
2. **Widening a rollout drops nobody.** It changes only that percentage. A subject then gets the flag's value from the widened rule, or else just as it did before, though a flag that depends on this one may change with it.
3. **Nobody is in two experiments of one layer** within one configuration, whether or not their key is pinned.
4. **Changing one experiment moves nobody in or out of another.** An experiment takes only free buckets, so growing it drops nobody, and shrinking it brings nobody in.
5. **A pinned key stays in its experiment until you unpin it.** Pinning or unpinning a key changes no experiment's share, and nothing in the decision for any other subject.
6. **A subject keeps its arm** through every call that changes a configuration, except a reweighing of that split. It can then only go from an arm that shrank to one that grew. Each arm always holds exactly its share of the buckets.
7. **A configuration is built exactly when it has none of the faults that `build` looks for,** such as a missing or circular prerequisite, and no change can give it one. It holds just the flags and layers that you gave, and an error from `build` names a fault that's really there.
8. **A change that's refused changes nothing.** Each change to a configuration or a layer is refused just when "Calls" says, and otherwise does what that says and nothing else. `Split.new`, `shares` and `pinned_keys` are proved to do what it says too.

proved.stet lists the promises that take several calls to state, and each call has its own contract as claims at its top. `stet prove --list-claims` prints them all.

### Where the proofs stop
- **A restart is only partly proved.** Saving turns a configuration into plain records, and then writes those as JSON. Only the step to and from the records is proved, as follows.
  - The record of a layer or a split is always accepted, and gives back the same name, salt, experiments, arms and pins, with the same owner for each bucket. If you edit a file and it still reads as records, a layer or a split is refused just for the faults that "Saving and loading" lists.
  - If a configuration saves and loads, it keeps its layers and its flags. Each flag keeps the names of its prerequisites, and its rules in order. Each rule keeps its name, experiment and rollout, and its split's salt, arm names and buckets.
- **The proofs are about a decision's data, and not its words.** The step that quotes a value or a condition is proved to leave no line feed or carriage return, but that an explanation puts each of them through that step is only tested.
- **Most promises only cover calls that return.** `decide` is also proved to end without a panic, if your three functions do, and so are making a layer's record and reading it back. The calls that change a configuration or a layer are proved not to panic, as are `Split.new`, `shares`, `pinned_keys` and `exposures`. No proof covers running out of memory, or how long a call takes.
- **That a circle of prerequisites is real is checked on every call.** `build` follows the circle before it reports it, and would panic if it weren't real.
- **The proofs use sample types** for values, conditions and contexts, such as Int and Bool, and not yours. They cover any three functions that you could pass to `decide`.
- **They assume the claims of Stet's own packages.**

It's the compiler, and not a proof, that makes the same configuration and context give the same decision. It makes sure that your functions have no effects, and the package reads no clock and keeps no hidden state. The compiler also makes sure that deciding copies no condition.

## What's only tested
- The rest of a restart is tested: that the JSON text reads back as it was written, that a saved configuration always loads, and that flags and exposures keep their order. One test restarts after every change, and compares with a configuration that was never saved.
- It's only tested that your values and conditions come back the same, including each flag's default and the value that a prerequisite asks for. `to_json` checks on every call that each of them can be read back.
- The calls that aren't named above are only tested to end without a panic. `build` does panic on more than 2^30 flags or prerequisites.
- Only tests cover which error a refused change or `Split.new` gives, and the wording of explanations and errors, including what's quoted and how an optional prints.
- That a program which recorded its saved types at af001ca has nothing to accept on updating is tested, by test/updating.sh. The commands for the other versions were only tried by hand.
- Only tests show how close a share of subjects comes to its percentage.
- It's only tested that large conditions and values don't slow a decision that has no use for them. tests/costs.tests counts the bytes that deciding allocates, and test/large_data.stet times it.

Tests also compare building, deciding, exposures, pins and changes to a split with plain models. test/large.stet runs a chain and a circle of 100,000 prerequisites, a layer of 10,000 experiments, a million decisions, 10,000 splits, a split of 100,000 arms and 100,000 pins, in a few seconds. test/readme.sh runs the examples on this page. To run all of it, use `stet prove`, and then `stet test --scripts`.
