# Timetable Conflict Register

An HTTP service on Postgres that stores timetable versions and reports each station's platform conflicts. SPEC.md describes it.
