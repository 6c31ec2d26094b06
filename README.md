# Bicycles Where the Morning Needs Them

An HTTP service on Postgres that works out each shared bicycle station's stock, and the level that it
should start the day with. SPEC.md has the brief, and NOTES.md has the rules.
