# Notes

## Open questions about the spec
None.

## Rules that must always hold
1. The same configuration and context always give me the same decision.
2. I get the value of the first rule that takes me in, or of my arm if it has a split, provided that every prerequisite is met. Otherwise I get the default.
3. Every decision tells me the prerequisites, rule and bucket or pin that were really behind it, and its exposures are just the experiments and arms that really gave me its values.
4. No value or condition adds a line to an explanation.
5. A configuration with a missing or circular prerequisite can't be built, and a sound one is never refused.
6. Widening a rollout drops nobody who was in it, and changes nothing in the configuration but that percentage.
7. Nobody is in two experiments of one layer of a configuration at the same time.
8. Adding, growing, shrinking or removing an experiment moves nobody in or out of another, and shrinking brings nobody into it. An experiment grows only into free buckets, so a request for more than remain is refused, and changes nothing.
9. A pinned key is in its experiment until I unpin it. Pinning or unpinning a key changes no other key's decisions, and no experiment's share.
10. Every bucket of a split belongs to exactly one arm, and each arm holds exactly its share. My arm changes only by a reweighing, and then only from an arm that shrank to one that grew.
11. All of this lasts across a restart: a configuration that's saved and loaded is the same one, as far as my types' JSON goes.
12. After an update that changes no behavior, my program builds with no edit, and with nothing to accept or vouch for. The one exception is a program that recorded its saved types at fc4e7df, as README.md says.

## Other rules that a user would notice
- A prerequisite is met by the other flag's value, even if that's its default. Every prerequisite is decided and reported, and the reason names the first that's unmet.
- A rule tests its conditions in order, then that the subject has a key if it needs one, then its experiment, and then its rollout. Its explanation gives the first of those that keeps the subject out.
- A bucket is the hash of `rollout:SIZE:SALT:KEY`, `layer:SIZE:SALT:KEY` or `split:SIZE:SALT:KEY`, modulo 10,000, where SIZE is the salt's length in bytes. This must never change.
- A rollout holds the lowest buckets, so rollouts with the same salt reach the same subjects first. Layers with the same salt give each subject the same bucket, so their experiments aren't independent.
- A change to one rule's reach can move subjects between a flag's rules. A wider rollout may take them from a later rule, and those that shrinking takes out of an experiment go on to the later rules. One of those may give them a value, and an exposure, from an experiment of another layer that they were already in.
- Widening or growing to the percentage that a rollout or an experiment already has succeeds, and changes nothing.
- An optional that holds none prints just as the text `none` does. Only the decision's data tells them apart.
- A configuration keeps and saves its flags with each after its prerequisites, which may not be the order given.
- Loading refuses an unknown field. The whitespace in a file makes no difference to what's loaded, even to a `RawJson`.
- Saving accepts a value that won't come back equal. Two values that differ only in what isn't saved are equal after a restart, so a prerequisite that was unmet may then be met.
