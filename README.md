# Chaos Or Noise

A command that tests whether an irregular signal has deterministic structure. SPEC.md describes it.
