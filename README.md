# townclock
A driver for a town-hall clock, as a Stet package. SPEC.md says what it's for.
