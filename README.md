# Spectrum Holdings Registry

An HTTP register of who holds which radio spectrum, on Postgres. SPEC.md describes it.
