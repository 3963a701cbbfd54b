# Harvest tag and recall service

An HTTP service that traces tagged oyster harvests through dealers. SPEC.md describes it.
