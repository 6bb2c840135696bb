# Notes

## Open questions
None.

## What must always hold
1. Every input that I start with is in a reported region, and no other input is.
2. No input is in two regions.
3. A region describes my inputs as they came in, whatever the tables later wrote over them.
4. If I run a region's example singly, or any other input in it, it takes exactly the reported path.
5. A loop is reported when an input comes back to a table with all its fields the same, and only
   then.
6. Every input that misses a table it's required to visit is reported, and no other is accused.
7. A run, a trace and a comparison always end, whatever loops my tables have.
8. My fields, tables, tests and inputs are never refused if they're valid.
9. The tests that a region gives me select exactly its inputs. A change's tests do that in each
   version that allows its inputs.
10. Each starting input that two versions treat differently is in exactly one change, with exactly
    the kinds that are true of it. No other input is in any.
11. If I run any input of a change singly, in each version that allows it, I get that version's
    reported path, outcome and rewrites.
12. Every new bypass is reported, and no other input is accused.
13. An example with usual values is one of its region's inputs. If the region has an input with all of
    my usual values, the example has them all.
14. With no usual values, the example is the region's least input. Asking for a plain example can't
    fail.
15. If I ask for the new bypasses of a table that my old version lacks, I'm refused, and never told
    that there are none.

## Other rules
- An input that stops before a required table bypasses it, whether it finishes, loops or matches
  nothing, unless its ending is excused.
- Fields have no open-ended text. A field is a whole number or one of a declared list of names.
- Nothing gives up on a hard network, however long it takes.
- Entering a table counts as visiting it, even if no row matches there.
- A loop's path stops before the repeated visit, and its outcome has that visit's earlier position.
- If a caller cuts that visit out of a flow's path, the flow prints as "back to hop N".
- Flows come in the order of their rows. At each table, inputs that loop come first, and those that
  match nothing come last.
- A test may name numbers outside its field, which no input has. A name that isn't one of the
  field's choices is refused.
- A row that sets a field to two different values is refused, even if no input can reach it.
- An empty starting set isn't an error, and gives a report with no flows.
- Names are compared exactly, and tables and endings may share one.
- Printed text doesn't quote names, so a choice named "not eu" reads like a negated test. `within` and
  `exceptions` are exact.
- Changes come in the order of the old version's flows, and then of the new's. Where one pair of
  paths gives two, the one whose fields differ is first. A removed change comes last among those of
  its old path, and added changes come after all others.
- A change lists its kinds in the order outcome, route, fields.
- A name to ignore that isn't a field is refused.
- A change's region can be asked about any input whose values each belong to either version. If
  neither version allows that whole input, it's in no change.
- If a version that allows a change's inputs lacks some of a field's values, the change's `within`
  lists the values that pass, and never those that don't, since that version couldn't name them all.
- The order in which usual values are given makes no difference to the example.
- A usual value that its field can have is never refused, even if the region has no input with it.
- In 1 to 100 grams, except 41 to 60 home and 45 to 70 world, a usual 50 grams and home gives 40 home,
  though 44 world is nearer. Exact usual values come before nearest numbers.
