# Split Party Timekeeper

A daemon that keeps story time for a tabletop party that has split up.
