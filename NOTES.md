# Notes

## Open questions about the spec
- **Can an experiment end?** The spec only lets one grow, but then a layer would fill up for good. So one can be removed, and its buckets go to later experiments. "Nobody lands in two experiments" is read as "at the same time".
- **What about a subject that has no stable key,** such as an anonymous visitor? It's in no experiment and no rollout, even one of 100%, and its explanation says so.

## Rules that must always hold
1. The same configuration and context always give me the same decision.
2. I get the value of the first rule that takes me in, provided that every prerequisite is met. Otherwise I get the default.
3. Every decision tells me the prerequisites, rule and bucket that were really behind it.
4. Widening a rollout drops nobody who was in it.
5. Nobody is in two experiments of one layer.
6. An experiment grows only into free buckets. A request for more than remain is refused, and changes nothing.
7. A configuration with a missing or circular prerequisite can't be built.
