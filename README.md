# tabletrace
Work often passes through several teams' routing tables, and nobody sees the whole journey. This Stet
package follows every possible input through such tables at once. It tells you which inputs reach each
ending, which loop, which match nothing, and which bypass a table that they have to visit. It can also
tell you which inputs an edit affects.

## Tracing a network
Add the package to your project with `stet add PATH/TO/THIS/FOLDER local/tabletrace`. Then put this in
src/main.stet, and run it with `stet run src/main.stet`.

```stet
import local/tabletrace { Field, Network, Row, Table, at_most, one_of }

fn main() {
  fields = [Field.number("grams", 1, 30_000), Field.choice("zone", ["home", "world"])]
  intake: List<Row> = [
    Row { when: [at_most("grams", 100)], then: :finish("posted") },
    Row { when: [one_of("zone", ["world"])], then: :forward("customs") },
  ]

  customs: List<Row> = [
    Row { when: [at_most("grams", 2000)], then: :finish("posted") },
    Row { set: [("grams", :number(2001))], then: :forward("intake") },
  ]

  tables = [Table { name: "intake", rows: intake }, Table { name: "customs", rows: customs }]
  network = Network(fields, tables)
  report = network.trace("intake")
  for flow in report.flows { Console.print("{flow}") }

  for flow in report.bypassing("customs", within: [one_of("zone", ["world"])]) {
    Console.print("These miss customs: {flow.inputs}")
    Console.print("One of them takes {network.run("intake", flow.inputs.example()).path}")
  }
}
```
```text
grams is 1..=100: intake[0] -> posted
grams is 101..=2000 and zone is world: intake[1] -> customs[0] -> posted
grams is 2001 and zone is world: intake[1] -> customs[1] -> back to intake[1]
grams is 2002..=30000 and zone is world: intake[1] -> customs[1] -> intake[1] -> customs[1] -> back to intake[1]
grams is 101..=30000 and zone is home: intake, where no row matches
These miss customs: grams is 1..=100 and zone is world
One of them takes [intake[0]]
```
Each of the first five lines is a *flow*, which is a region of inputs that all take one path.
`intake[1]` is the row at position 1 of intake, counting from 0. Regions, and the tests that you give
any call, are about the inputs' original values. An input loops when it's sent to a table that it has
already entered with all its fields the same. demo/main.stet is a larger example.

A row matches if all of its tests pass, and the first row that matches applies. A misspelled name, a
backward range, or an assignment, input or usual value that its field can't have fails with a `Problem`
that says what's wrong.

| To | Write |
|-|-|
| Declare a field, with every value that it can have | `Field.number(name, low, high)`, `Field.choice(name, names)` |
| Test a number. Ranges include both ends | `between`, `at_least`, `at_most`, `among(field, numbers)` |
| Test a choice | `one_of(field, names)` |
| Pass the other values instead | `test.negated()` |
| Test several ranges at once | `Test { field, values: :numbers([Range { low, high }, …]) }` |
| Assign | `set: [("grams", :number(5)), ("zone", :name("home"))]` |
| Act, after assigning | `then: :forward(table)`, `then: :finish(ending)` |

| Call | What it returns |
|-|-|
| `network.trace(start, within, exceptions)` | A report on the inputs that pass the tests in `within`, apart from those that pass all of one list of tests in `exceptions`. Leave both out to trace every input. |
| `network.run(start, input)` | One input's `path`, `outcome` and last `fields`. An input is a Map from field names to values. |
| `report.flows` | A flow for each path that's taken, with its `inputs`, `path`, `outcome` and `rewrites`. |
| `report.reaching(ending)`, `loops()`, `unmatched()` | The flows with that outcome. `endings()` lists the names. |
| `report.bypassing(table, within, excused)` | The parts of flows that never enter the table. `within` says which inputs have to, and `excused` lists endings that needn't. |
| `flow.inputs.example()`, `has(input)` | The region's least input, and whether it has a given one. |
| `flow.inputs.example_near(usual)` | The region's input that's most like a Map of usual values, for any of the fields. |
| `flow.inputs.within()`, `exceptions()` | The region as tests, in the form that `trace` takes. |

With a usual 500 grams and world, the five flows' examples are 100, 500, 2001 and 2002 grams world, and
500 grams home. They're chosen in three steps. Each step takes the fields in their declared order,
however you ordered the Map, and never changes a value that's been settled.
1. A field gets its usual value if an input that's left has it.
2. A number that didn't gets the nearest value that's left, or the lower of two that are equally near.
3. The remaining fields, and any choice that didn't, are as low as they can be.

## Comparing two versions
Add this to the end of `main` to edit intake's first row, and see what that changes.

```stet
  var edited = tables
  edited[0].rows[0] = Row {
    when: [at_most("grams", 150)],
    set: [("zone", :name("home"))],
    then: :finish("posted"),
  }

  comparison = network.compare(Network(fields, edited), "intake")
  for change in comparison.changes { Console.print("{change}") }

  for change in comparison.newly_bypassing("customs", within: [one_of("zone", ["world"])]) {
    Console.print("These now miss customs: {change.inputs}")
  }
```
```text
grams is 1..=100 and zone is world: fields; was intake[0] -> posted, setting nothing; now intake[0] -> posted, setting zone to home
grams is 101..=150 and zone is world: route and fields; was intake[1] -> customs[0] -> posted, setting nothing; now intake[0] -> posted, setting zone to home
grams is 101..=150 and zone is home: outcome; was intake, where no row matches; now intake[0] -> posted
These now miss customs: grams is 101..=150 and zone is world
```

| Call | What it returns |
|-|-|
| `older.compare(newer, start, within, exceptions, ignored)` | A comparison of the inputs that `within` and `exceptions` select. `ignored` lists fields whose last values don't matter, though they still count for loops. |
| `comparison.changes` | A change for each pair of paths and set of kinds, with its `inputs` and `kinds`. Its `before` and `after` have each version's `path`, `outcome` and `rewrites`. |
| `comparison.of_kind(kind)` | The changes that have that kind, with or without others. |
| `comparison.newly_bypassing(table, within, excused)` | The parts of changes that bypass the table in the new version, and didn't in the old. |

| Kind | What's true of each of the change's inputs |
|-|-|
| `:outcome` | It has different endings, or differs between finishing, looping and matching nothing. |
| `:route` | Its paths have different lists of tables. Row positions don't count. |
| `:fields` | It finishes in both, and some field ends with different values. |
| `:added`, `:removed` | Only the new version's fields allow it, or only the old's. The change has no other kind, and its `before` or its `after` is none. |

Fields and choices are matched by name, and your tests, usual values and excused endings need only
belong to one version. A change's examples go by the old version's order of fields and choices, and
then by the new version's order of its new choices.

## What's proved
These hold for any fields and tables. meanings.stet says what a test, a journey and a valid argument
are, and the proofs are only as right as that file.
- Every call ends and none panics, if there's enough time and memory.
- A call fails exactly when what you pass isn't valid.
- A run takes the first matching row of each table, and makes its assignments. It ends as a loop at the
  first visit that would repeat, and such an input really would be forwarded forever.
- Each input that your tests select is in exactly one flow, and no other input is in any.
- Each selected input that differs is in exactly one change, which has exactly the kinds that are true
  of it. No other input is in any. So if a comparison of every input and field finds no change,
  whatever finished before still does, with the same ending and fields.
- Running any input of a flow or a change gives the reported path, outcome and rewrites. A change
  reports those for just the versions that allow its inputs.
- A region's `has` is exact, and so are its `within` and `exceptions`, which a trace accepts in each
  version that allows its inputs.
- An example is one of its region's inputs. With usual values it follows steps 1 and 2 above, and has
  them all if any of those inputs does. With none, it's the plain example.
- `reaching`, `loops`, `unmatched` and `of_kind` return exactly the flows or changes that you ask for.
  `endings` lists each row's ending once, so you needn't miss a flow.
- `bypassing` and `newly_bypassing` return each selected input that they should, once, and no other.
  Each keeps what its flow or change said of it.

You can put `claim terminates` and `claim never panics` on your own function that traces, compares, runs
or asks for examples.

## What's only tested
Reports, comparisons and examples are compared with a separate model that follows every input singly,
on thousands of random networks and edits. Only tests show these:
- Flows, changes and kinds come in the order that NOTES.md gives. No path is reported twice, and no
  pair of paths is reported twice with the same kinds.
- A plain example is its region's least input, and step 3 above makes the remaining fields the least.
- A mistake gives the right `Problem`, a region's description is short, and printed text is right.
- Large networks of many shapes keep within limits on time and memory.

## Limits
**What you can ask**
- A field is a whole number or one of a declared list of names. There's no open-ended text.
- An empty starting set, or a requirement that no input meets, isn't refused. It gives an empty answer
  that looks like an all-clear.
- A requirement can't be put on a rewritten value. If a row changes home to world and posts it, a
  requirement for world doesn't cover those parcels.
- Two versions need the same fields, each of the same kind. So declare a new field in both.
- `newly_bypassing` leaves out the inputs that missed the table already. It fails with `:new_table` if
  only the new version has the table, whatever else you ask, and with `:unknown_table` if neither does.
  To find all that miss a table, trace the new version and ask for `bypassing`.
- A program that traces can't say `must terminate` or `must not panic` as a whole. Those lines, like
  `stet add`, don't count all of the package's proofs, which `stet prove deps` checks.

**What's printed**
- Printed text doesn't quote names, so a choice named "not eu" reads like a negated test. Nor does it
  say which of two like hops starts a loop. `within`, `exceptions` and `outcome` are exact.
- After a choice is added to a field, each change can list all of the old ones.
- A comparison's refusal of a missing start table doesn't name the version.

**Time and memory**

The width of a range costs nothing, and you needn't order the fields for speed. What usually counts is
the number of paths, and the square of a table's rows and of a path's length. In an optimized build,
three firewalls of 2,000 rows give 44,563 flows in about 1 s, and comparing an edit of them takes 4 s.

The package never gives up, and some small networks are too much for it. If you don't trust the tables,
run it under a limit on time and memory.
- Thirty tables that each split the inputs in two have a billion paths.
- On many fields, time can grow exponentially. 300 random rows on 50 yes-or-no fields take about 25 s.
- A row that earlier rows only hide between them is slow, and each flow that meets it pays again. 1,000
  rows that are each hidden by 2,000 others take about 10 s.
- A long set can be copied into every flow. One of 100,000 scattered numbers, followed by 2,000 rows that
  test its field, takes 4 GB.
