# improvise

A Stet package that continues any sequence in its own style. SPEC.md describes it.
