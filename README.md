# tabletrace
A Stet package that pushes whole sets of inputs through chained rule tables, and finds where each
ends up. SPEC.md has the brief, and NOTES.md the rules.
