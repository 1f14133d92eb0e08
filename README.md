# Whose Turn at the Salon

Replays a nail salon's day through an older Python turn book and its replacement. SPEC.md has the brief, and NOTES.md the rules.
