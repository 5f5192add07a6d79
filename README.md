# Feed patches for small phones

An HTTP service that keeps a short ranked feed current on a low-end phone. SPEC.md describes it.
