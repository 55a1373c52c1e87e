# Reviews

## 2027-01-06, at e3da71a (pins)
I found one bug, which is about speed. I found no wrong answer, lost data or panic.

### Bug: deciding is 1,000 times slower for a subject that isn't on a rule's allowlist
**Input.** A condition that holds a list of beta accounts or devices, built with `stet build`:
```stet fragment
type Condition = one_of(Set<Text>) | nobody

ids = Set.of(List.filled_by(10_000, n => "{10_000_000 + n}"))
rule = Rule<Bool, Condition> { name: "beta", when: [:one_of(ids)], value: true }
config = Config<Bool, Condition>.build([Flag { name: "f", default: false, rules: [rule] }])
```
`holds` is one lookup, `ids.has("{id}")`. Decide `f` a million times, and read only `value()`.

**Right answer.** About the same time whoever the subject is, and under a second. The spec has users bring conditions as plain data and names a device fleet, an allowlist is an ordinary condition, and most subjects aren't on it. README.md warns of other costs, but not of this one.

**What it did.** The values are right, but a million subjects who aren't on the list take **163 s**, and a million who are take 0.15 s. The time grows with the list:

| Ids on the list | One decision, if on it | If not on it |
|-|-|-|
| 10 | 0.1 µs | 0.3 µs |
| 1,000 | 0.1 µs | 11 µs |
| 10,000 | 0.2 µs | 160 µs |
| 100,000 | 0.4 µs | 2,000 µs |

With `Frozen<Set<Text>>` in the condition, the same million take 0.09 s, but nothing tells a user to write that.

### For the owner to decide
I saw each of these. None breaks a stated rule.
1. **A pin takes a real shopper out of a running experiment.** Key `7` is in experiment `b` by its bucket. Pinning it to `a`, in the same layer, succeeds without a word, and its flag for `b` goes back to the default. NOTES.md says so, but the ticket doesn't. A pinned tester's exposures also look just like a shopper's, as the ticket asks, so they count in a trial's results unless the caller drops them.
2. **A program that has recorded its saved types stops compiling when it takes this version.** It gets two `old-bytes` errors about `Layer`, one of which says that saved layers may be unreadable. They're readable: after the `stet accept … Layer:same` that the error suggests, an old file loads and saves back byte for byte. README.md doesn't say that this is the safe choice.
3. **Unpinning every key takes quadratic time,** and it's the only way to end an experiment that has pins: 7 ms for 1,000 keys, 0.4 s for 10,000 and 73 s for 100,000. That's fine for testers, but not if pins are used as an allowlist.
4. **Equal configurations can list exposures in different orders.** Give `build` the same flags in another order, and the result is `==`, but `upstream` and the exposures may be reordered. Values don't change, and a restart kept the order every time.

These three are already settled in NOTES.md, and still behave as it says:
- Two copies of a layer, each grown by 20% for a different experiment, put 19,928 of 100,000 keys in both.
- Widening a flag from 10% to 50% took 20,238 of 100,000 keys out of a 50% rule whose flag needs the first one's default.
- With two values that differ only in a `skip` field, a prerequisite that was unmet is met after a restart.

### What I tried
All of it was from a separate program that added the package with `stet add`.
- Pins: README.md's first example, the ticket's counts at 20% and 0%, refusals, a pin against another experiment's bucket, and building again after another experiment ends. Empty, padded, accented, NUL, quote and newline keys all came back exactly.
- Files: every truncation, a file twice over, 20 hand edits (misspelled, repeated and null fields, odd percentages), and a file from the version before pins.
- Values, in every place that one can go: none, infinity, NaN, extreme numbers, half a surrogate pair, and raw JSON on both sides of the limit of 10,000 levels. Whatever was saved could be loaded.
- 2,000 random graphs of up to 13 flags with splits, whose decisions print the same after a restart and after building again.
- Proofs: `stet prove` says that four steps in `exposures` and reweighing are "Not proved, since this program doesn't build their code". I put a slip in `exposures` and one in reweighing, and it refused both, so their claims are checked. A slip that saves the wrong value for a prerequisite passes it, as README.md allows.

## 2027-01-06, at d2b6153 (a second look at the same code)
I found one more bug about speed, and no wrong answer, lost data or panic. The bug above is still open.

### Bug: a large default makes every decision 1,600 times slower, even for subjects who don't get it
**Input.** A flag whose default is a table, such as a price list, built with `stet build`:
```stet fragment
type Value = on | off | prices(Map<Text, Int>)

prices = Map.of(List.filled_by(10_000, n => n), n => ("sku{n}", n))
all = Rule<Value, Int> { name: "all", value: :on }
config = Config<Value, Int>.build([
  Flag { name: "f", default: :prices(prices), rules: [all] },
  Flag { name: "needs", default: :off, prerequisites: [Prerequisite { flag: "f", value: :on }], rules: [all] },
])
```
Decide `f`, or `needs`, a million times, and read only `value()`. There's no condition, so this isn't the bug above.

**Right answer.** Under a second. Every subject gets `on` by the rule, so the table is nowhere in any decision. The spec lets a value be of the user's own type, and README.md warns of other costs, but not of this one.

**What it did.** The values are right, but it takes two minutes:

| A million decisions that all give `on` | Time |
|-|-|
| `f`, with `off` as its default | 0.07 s |
| `f`, with the table as the value of a later rule instead | 0.08 s |
| `f`, as above | **124 s** |
| `needs`, whose own values are just `on` and `off` | **118 s** |

One decision takes 12 µs if the table has 1,000 entries, and 2 ms if it has 100,000. With `Frozen<Map<Text, Int>>`, the million take 0.09 s, but nothing tells a user to write that.

### For the owner to decide
I saw each of these. None breaks a stated rule.
1. **Rolling an experiment back can replace all of its subjects.** README.md says to edit the layers and build again for a rollback, and a layer can only do that by `remove` and `add`. Add `old` at 20% and `fast-lane` at 30%, end `old`, and then take `fast-lane` back to 10% that way. Of the keys `0` to `99999`, it had 29,832 and now has 9,965, and **not one of those was in it before**. So pulling back a bad trial shows it to new people. That follows from NOTES.md's "lowest free buckets", but README.md's advice on rollbacks doesn't warn of it.
2. **One subject's explanation prints other people's details.** A condition that fails is printed whole, so Eve's decision says `condition Set { "ann@example.com", "bob@example.com" } doesn't hold`. That matters if explanations are logged, or shown to the subject.
3. **A decision can't be printed if `Value` is optional,** though README.md says how to use such a type. `"{decision}"` for a `Config<Int?, Int>` is the compile error `not-printable`.
4. **A decision can't be logged as JSON,** as an exposure can. A Json record with a `Decision<Int, Int>` field is the compile error `refused`.
5. **Text values are printed without quotes.** A prerequisite that wants `" "` and gets `""` prints `not met, as it's  and not  `, and a newline in a value starts a new line of the explanation.

### What I tried
All but the last were from separate programs that added the package with `stet add`.
- A model in Python of NOTES.md's rules: 150 random configurations, 18,000 changes of every kind, of which 6,492 were accepted, and 315,000 decisions made by `parallel.map`. Names and salts included empty, numeric and accented ones, and `stet_version`. After every 20 changes the program restarted from a file that `jq -S` or Python had rewritten, or that had a byte-order mark and CR LF. They agreed on every value, every set of exposures, and which changes were refused.
- Changing the user's saved types between releases: a new version with an `upgrade`, in a value, a condition, an optional, a list, a Map, a tuple and a variant, and a field that's `removed`. Old files were converted once, and not again at later restarts. If the variant around it isn't marked as saved, an old value isn't converted, but once the types are recorded the compiler refuses that change.
- Getting around `build`: making a Config with braces, decoding one inside another record, and editing its layers in place or through `values()`. None compiles. Flags and layers kept in the user's own Bytes record build an equal configuration.
- Size: a 57 MB file with a table of a million entries loads in 1.3 s, and 10,000 layers load in 2 s.
- The package's 127 tests pass as JavaScript and as Wasm, so the buckets that they check are the same there.
