# Recipe to equipment trains

An HTTP service on Postgres that stores a batch plant's units and master recipes, and lists every train of units that can run a recipe at a given scale. It's being built: see SPEC.md and NOTES.md.
