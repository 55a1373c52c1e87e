# Notes

## Open questions about the spec
None.

## Rules that must always hold
1. The same configuration and context always give me the same decision.
2. I get the value of the first rule that takes me in, or of my arm if it has a split, provided that every prerequisite is met. Otherwise I get the default.
3. Every decision tells me the prerequisites, rule and bucket or pin that were really behind it.
4. Widening a rollout drops nobody who was in it, and changes nothing in the configuration but that percentage.
5. Nobody is in two experiments of one layer of a configuration at the same time.
6. An experiment grows only into free buckets. A request for more than remain is refused, and changes nothing.
7. A configuration with a missing or circular prerequisite can't be built, and a sound one is never refused.
8. Adding, growing, shrinking or removing an experiment moves nobody in or out of another.
9. All of this lasts across a restart: a configuration that's saved and loaded is the same one, as far as my types' JSON goes.
10. My arm in a split changes only by a reweighing, and then only from an arm that shrank to one that grew. Widening, growing, shrinking an experiment and restarting never change it.
11. Every bucket of a split belongs to exactly one arm, and each arm holds exactly its share.
12. A decision's exposures are just the experiments and arms that really gave me its values.
13. A pinned key is in its experiment until I unpin it, through growing, shrinking and restarting.
14. Pinning or unpinning a key changes no other key's decisions, and no experiment's share.
15. Shrinking an experiment brings nobody into it.
16. No value or condition adds a line to an explanation.

## Other rules that a user would notice
- A prerequisite is met by the other flag's value, even if that's its default. Every prerequisite is decided and reported, and the reason names the first that's unmet.
- A rule tests its conditions in order, then its experiment, then its rollout, and reports the first that keeps the subject out.
- A subject with no key is in no experiment, no split and no rollout, even one of 100%, and its explanation says so.
- A bucket is the hash of `rollout:SIZE:SALT:KEY`, `layer:SIZE:SALT:KEY` or `split:SIZE:SALT:KEY`, modulo 10,000, where SIZE is the salt's length in bytes. This must never change.
- A rollout holds the lowest buckets, so rollouts with the same salt reach the same subjects first.
- Widening promises nothing about other rules. A wider rule may take subjects from a later rule, and may change what a flag that depends on this one gives them.
- Layers with the same salt give each subject the same bucket, so their experiments aren't independent. The same goes for splits.
- Each configuration has its own copy of a layer. Nothing detects that two copies have grown apart, and a subject may then be in a different experiment in each.
- An experiment takes the lowest free buckets. It can start at 0%.
- A subject that shrinking takes out of an experiment goes on to the flag's later rules. One of those may give it a value, and an exposure, from an experiment of another layer that it was already in.
- An experiment can be removed unless it has pinned keys, and its buckets then go to later experiments.
- A pin takes the place of the key's bucket in that layer, and in no other. It takes no bucket, works even at 0%, and skips no prerequisite, condition, rollout or split. Keys match exactly.
- By rule 5, a pinned key is out of every other experiment of that layer, even the one that holds its bucket. Their rules give the pin as the reason.
- By rules 5 and 13, pinning a key that's pinned to another experiment of that layer is refused. Pinning it to the same one again succeeds, and changes nothing.
- An experiment's pinned keys are listed in the order that they were pinned, so one that's unpinned and pinned again goes last.
- Pinning, unpinning and listing refuse an unknown layer or experiment, and unpinning refuses a key that isn't pinned to that experiment. A refusal says why, and changes nothing.
- Asking for the percentage that a rollout or an experiment already has succeeds, and changes nothing.
- A rule has either a value or a split. A configuration with a rule that has both or neither can't be built.
- A split's arms have different names, and shares that add up to exactly 100. A share may be 0. A new split's arms hold consecutive buckets from 0, in their order.
- A reweighing gives every arm its share, once each and in any order. Each arm that shrinks gives up its highest buckets. The arms that grow, in the split's order, each take the lowest of those. No other bucket changes hands.
- An arm is added last and at 0%, and can only be removed at 0%. A refused change to a split says why, and changes nothing.
- A decision has an exposure for each of its flags whose value came from a rule with an experiment or a split, even if a prerequisite was unmet. They're in the order of `upstream`, and the flag that was asked for is last.
- An optional that holds none, or the text `none`, prints as `none` too. Only the decision's data tells them apart.
- A configuration keeps and saves its flags with each after its prerequisites, which may not be the order given.
- Loading refuses an unknown field, a bucket that's listed twice, a key that's pinned twice in a layer, a pin to an experiment that the layer doesn't have, and a split that leaves a bucket out or repeats an arm's name.
- A layer is only saved with a `pins` field if it has pins. A build from before pins refuses a file that has one.
- The whitespace in a file makes no difference to what's loaded, even to a `RawJson`.
- Saving refuses a value or a condition that couldn't be loaded, such as one that's nested too deeply, or raw JSON that repeats a name.
- Saving accepts a value that won't come back equal, such as one with a `skip` field or a `RawJson` with spaces. Two values that differ only there are equal after a restart, so a prerequisite that was unmet may then be met.
