# Notes

## Open questions about the spec
- **Can an experiment end?** The spec only lets one grow, but then a layer would fill up for good. So one can be removed, and its buckets go to later experiments. "Nobody lands in two experiments" is read as "at the same time".
- **What about a subject that has no stable key,** such as an anonymous visitor? It's in no experiment and no rollout, even one of 100%, and its explanation says so.
- **Does widening promise anything about other rules?** It's read as keeping everyone in that rollout. Rules are ordered, so a wider rule may take subjects from a later rule, and may change what a flag that depends on this one gives them.
- **May several configurations share a layer?** Each has its own copy, and nothing can tell that two copies have grown apart. If one grows experiment A from 10% to 60% and another does so for B, half of all subjects are in both. So "nobody lands in two experiments" is read as "in one configuration", and README.md says to keep a layer in one. The alternative is to keep layers outside the configuration, and pass them to each `decide`, which changes the API.
- **Should saving refuse a value that wouldn't come back equal?** A `skip` field and the spaces in a `RawJson` aren't saved. So two values that differ only there are equal after a restart, and a prerequisite that was unmet is then met. They're accepted, since the user's type says what its JSON holds. The alternative is to compare each with what's read back, which needs conditions to be `Equal`, and would refuse a NaN, a skipped cache and any indented `RawJson`.

## Rules that must always hold
1. The same configuration and context always give me the same decision.
2. I get the value of the first rule that takes me in, provided that every prerequisite is met. Otherwise I get the default.
3. Every decision tells me the prerequisites, rule and bucket that were really behind it.
4. Widening a rollout drops nobody who was in it, and changes nothing in the configuration but that percentage.
5. Nobody is in two experiments of one layer of a configuration.
6. An experiment grows only into free buckets. A request for more than remain is refused, and changes nothing.
7. A configuration with a missing or circular prerequisite can't be built, and a sound one is never refused.
8. Adding, growing or removing an experiment moves nobody in or out of another.
9. All of this lasts across a restart: a configuration that's saved and loaded is the same one, as far as my types' JSON goes.

## Other rules that a user would notice
- A prerequisite is met by the other flag's value, even if that's its default. Every prerequisite is decided and reported, and the reason names the first that's unmet.
- A rule tests its conditions in order, then its experiment, then its rollout, and reports the first that keeps the subject out.
- A bucket is the hash of `rollout:SIZE:SALT:KEY` or `layer:SIZE:SALT:KEY`, modulo 10,000, where SIZE is the salt's length in bytes. This must never change.
- A rollout holds the lowest buckets, so rollouts with the same salt reach the same subjects first.
- Layers with the same salt give each subject the same bucket, so their experiments aren't independent.
- An experiment takes the lowest free buckets. It can start at 0%, and can't shrink.
- Asking for the percentage that a rollout or an experiment already has succeeds, and changes nothing.
- A configuration keeps and saves its flags with each after its prerequisites, which may not be the order given.
- Loading refuses an unknown field, and a bucket that's listed twice.
- The whitespace in a file makes no difference to what's loaded, even to a `RawJson`.
- Saving refuses a value or a condition that couldn't be loaded, such as one that's nested too deeply, or raw JSON that repeats a name.
