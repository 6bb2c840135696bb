# Notes

## Open questions
None.

## What must always hold
1. Every input that I start with is in exactly one of a report's regions, and no other input is in any.
2. Each starting input that two versions treat differently is in exactly one change, with exactly the
   kinds that are true of it. No other input is in any.
3. A region describes my inputs as they came in, whatever the tables later wrote over them. The tests
   that it gives me select exactly those inputs, and a change's do so in each version that allows them.
4. If I run any input of a flow or a change singly, in each version that allows it, I get the path,
   outcome and rewrites that were reported for that version.
5. A loop is reported when an input comes back to a table with all its fields the same, and only then.
6. Every bypass and every new bypass is reported, and no other input is accused. If I ask for the new
   bypasses of a table that my old version lacks, I'm refused, and never told that there are none.
7. An example is one of its region's inputs. It has all of my usual values if any of those does, and
   it's the least of them if I give none.
8. A run, a trace and a comparison always end, whatever loops my tables have.
9. My fields, tables, tests and inputs are never refused if they're valid. Nor is a usual value that
   its field can have, even if the region has no input with it.

## Other rules
- Names are compared exactly, and a table and an ending may share one.
- A test may name numbers outside its field, though no input has them.
- A row may set a field to the same value twice, but is refused if it sets two different values, even
  if no input can reach it.
- Entering a table counts as visiting it, even if no row matches there.
- An input that stops before a required table bypasses it, whether it finishes, loops or matches
  nothing, unless its ending is excused.
- A loop's path stops before the repeated visit, and its outcome has that visit's earlier position. If
  a caller cuts that visit out of a flow's path, the flow prints as "back to hop N".
- Flows come in the order of their rows. At each table, inputs that loop come first, and those that
  match nothing come last.
- Changes come in the order of the old version's flows, and then of the new's. Where one pair of paths
  gives two, the one whose fields differ is first. A removed change comes last among those of its old
  path, and added changes come after all others.
- A change lists its kinds in the order outcome, route, fields.
- A change's region can be asked about any input whose values each belong to either version. If neither
  version allows that whole input, it's in no change.
- If a version that allows a change's inputs lacks some of a field's values, the change's `within` lists
  the values that pass, and never those that don't, since that version couldn't name them all.
