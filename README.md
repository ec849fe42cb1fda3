# Nurse placement file clearance

An HTTP service that clears nurses' overseas placement files in stages. SPEC.md describes it.
