# Reviews

## 2027-01-06, at e3da71a (pins)
I found one bug, which is about speed. I found no wrong answer, lost data or panic.

### Bug: deciding is 1,000 times slower for a subject that isn't on a rule's allowlist
**Input.** A condition that holds a list of beta accounts or devices, built with `stet build`:
```stet fragment
type Condition = one_of(Set<Text>) | nobody

ids = Set.of(List.filled_by(10_000, n => "{10_000_000 + n}"))
rule = Rule<Bool, Condition> { name: "beta", when: [:one_of(ids)], value: true }
config = Config<Bool, Condition>.build([Flag { name: "f", default: false, rules: [rule] }])
```
`holds` is one lookup, `ids.has("{id}")`. Decide `f` a million times, and read only `value()`.

**Right answer.** About the same time whoever the subject is, and under a second. The spec has users bring conditions as plain data and names a device fleet, an allowlist is an ordinary condition, and most subjects aren't on it. README.md warns of other costs, but not of this one.

**What it did.** The values are right, but a million subjects who aren't on the list take **163 s**, and a million who are take 0.15 s. The time grows with the list:

| Ids on the list | One decision, if on it | If not on it |
|-|-|-|
| 10 | 0.1 µs | 0.3 µs |
| 1,000 | 0.1 µs | 11 µs |
| 10,000 | 0.2 µs | 160 µs |
| 100,000 | 0.4 µs | 2,000 µs |

With `Frozen<Set<Text>>` in the condition, the same million take 0.09 s, but nothing tells a user to write that.

### For the owner to decide
I saw each of these. None breaks a stated rule.
1. **A pin takes a real shopper out of a running experiment.** Key `7` is in experiment `b` by its bucket. Pinning it to `a`, in the same layer, succeeds without a word, and its flag for `b` goes back to the default. NOTES.md says so, but the ticket doesn't. A pinned tester's exposures also look just like a shopper's, as the ticket asks, so they count in a trial's results unless the caller drops them.
2. **A program that has recorded its saved types stops compiling when it takes this version.** It gets two `old-bytes` errors about `Layer`, one of which says that saved layers may be unreadable. They're readable: after the `stet accept … Layer:same` that the error suggests, an old file loads and saves back byte for byte. README.md doesn't say that this is the safe choice.
3. **Unpinning every key takes quadratic time,** and it's the only way to end an experiment that has pins: 7 ms for 1,000 keys, 0.4 s for 10,000 and 73 s for 100,000. That's fine for testers, but not if pins are used as an allowlist.
4. **Equal configurations can list exposures in different orders.** Give `build` the same flags in another order, and the result is `==`, but `upstream` and the exposures may be reordered. Values don't change, and a restart kept the order every time.

These three are already settled in NOTES.md, and still behave as it says:
- Two copies of a layer, each grown by 20% for a different experiment, put 19,928 of 100,000 keys in both.
- Widening a flag from 10% to 50% took 20,238 of 100,000 keys out of a 50% rule whose flag needs the first one's default.
- With two values that differ only in a `skip` field, a prerequisite that was unmet is met after a restart.

### What I tried
All of it was from a separate program that added the package with `stet add`.
- Pins: README.md's first example, the ticket's counts at 20% and 0%, refusals, a pin against another experiment's bucket, and building again after another experiment ends. Empty, padded, accented, NUL, quote and newline keys all came back exactly.
- Files: every truncation, a file twice over, 20 hand edits (misspelled, repeated and null fields, odd percentages), and a file from the version before pins.
- Values, in every place that one can go: none, infinity, NaN, extreme numbers, half a surrogate pair, and raw JSON on both sides of the limit of 10,000 levels. Whatever was saved could be loaded.
- 2,000 random graphs of up to 13 flags with splits, whose decisions print the same after a restart and after building again.
- Proofs: `stet prove` says that four steps in `exposures` and reweighing are "Not proved, since this program doesn't build their code". I put a slip in `exposures` and one in reweighing, and it refused both, so their claims are checked. A slip that saves the wrong value for a prerequisite passes it, as README.md allows.
