# flybook

A generation book for fruit fly populations. SPEC.md says what it is for.
