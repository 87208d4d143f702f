# Repairs Paid Before Coverage

A library, with a small command, that works out what a tractor maker owes for repairs that were paid
for before it extended its coverage. SPEC.md has the brief, and NOTES.md the rules.
