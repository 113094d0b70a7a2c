# Drill, Dig and Replant

A mine planning game, served over HTTP. SPEC.md describes it.
