# Gear Train Checker

An HTTP service on Postgres that follows motion from a robot's motors through its gears, chains and belts. SPEC.md says what it's for.
