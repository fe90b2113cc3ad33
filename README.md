# smalltables

Replaces one large function table with a few small ones whose entries are added. SPEC.md has the brief.
