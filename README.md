# Timetable swaps

An HTTP service on Postgres, where teachers agree to trade lesson times and a scheduler approves.
