# featureflags

Typed feature flags that give the reason for every decision. SPEC.md says what it's for.
