# Corners and Word of Mouth

A practice game for street promoters, as an HTTP service. SPEC.md describes it.
