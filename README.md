# One Boat, Several Reports

A community catch log, as an HTTP service on Postgres. It merges crew members' reports of the same trip, so that fish are counted once.
