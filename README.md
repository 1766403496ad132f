# Molecule Cards

An HTTP service on Postgres for the maker of a classroom molecule kit. SPEC.md says what it's for.
