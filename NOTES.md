# Notes

## Open questions
- **Does an input bypass a required table if it's rejected, loops or matches nothing before it gets
  there?** SPEC.md doesn't say. A missed bypass is worse than an extra one, so it does. A
  requirement can excuse named endings, and each bypass carries its outcome.
- **Do fields need open-ended text?** SPEC.md only speaks of ranges and sets. A field is a whole
  number or one of a declared list of names, so that every region has a real example. A caller with
  open-ended text can add a name such as "other".
- **Should a trace give up on a network that's too hard?** SPEC.md wants the entire starting set
  accounted for, so it never does, and a few dozen rows can keep it busy for hours (see README.md).
  The alternative is a limit on work that the caller passes, and a `Problem` when it's reached.

## What must always hold
1. Every input that I start with is in a reported region, and no other input is.
2. No input is in two regions.
3. A region describes my inputs as they came in, whatever the tables later wrote over them.
4. If I run a region's example singly, or any other input in it, it takes exactly the reported path.
5. A loop is reported when an input comes back to a table with all its fields the same, and only
   then.
6. Every input that misses a table it's required to visit is reported, and no other is accused.
7. A run and a trace always end, whatever loops my tables have.
8. My fields, tables, tests and inputs are never refused if they're valid.
9. The tests that a region gives me select exactly its inputs.

## Other rules
- Entering a table counts as visiting it, even if no row matches there.
- A loop's path stops before the repeated visit, and its outcome has that visit's earlier position.
- If a caller cuts that visit out of a flow's path, the flow prints as "back to hop N".
- Flows come in the order of their rows. At each table, inputs that loop come first, and those that
  match nothing come last.
- A test may name numbers outside its field, which no input has. A name that isn't one of the
  field's choices is refused.
- A row that sets a field to two different values is refused, even if no input can reach it.
- An empty starting set isn't an error, and gives a report with no flows.
- Names are compared exactly, and tables and endings may share one.
- Printed text doesn't quote names, so a choice named "not eu" reads like a negated test. `within` and
  `exceptions` are exact.
