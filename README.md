# Backup satellites for villages

An HTTP service on Postgres that plans for the day an island's main satellite fails. SPEC.md has the brief, and NOTES.md the rules.
