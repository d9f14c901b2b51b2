# benchbus

A hot-plug bus stack for a simulated chemistry bench, as a Stet package. SPEC.md says what it's for.
