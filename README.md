# Pipe It Anyway

Lets a command that insists on a filename read piped data. SPEC.md has the brief, and NOTES.md the
rules.
