# Work permits and isolations

An HTTP service on Postgres that checks an oil platform's work permits. NOTES.md has its rules.
