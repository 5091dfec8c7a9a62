# handkey

Reads hand-tapped dots and dashes, following the sender's speed and rhythm. SPEC.md describes it.
