# Deals From the Pegboard

`pegboard` reconstructs cribbage deals from the log of an electronic board. SPEC.md describes it.
