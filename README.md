# tabletrace
A Stet package that pushes whole sets of inputs through chained rule tables. The tables' rows test
ranges and sets, assign constants to fields, and then forward or finish. It tells you which inputs
reach each ending, which loop, which match nothing, and which bypass a table that they have to visit.
It also compares two versions of a network, and tells you which inputs an edit affects.

Add it to your project with `stet add PATH/TO/THIS/FOLDER local/tabletrace`. Then:

```stet
import local/tabletrace { Field, Network, Row, Table, at_most, one_of }

fn main() {
  fields = [Field.number("grams", 1, 30_000), Field.choice("zone", ["home", "world"])]
  intake: List<Row> = [
    Row { when: [at_most("grams", 100)], then: :finish("posted") },
    Row { when: [one_of("zone", ["world"])], then: :forward("customs") },
  ]

  customs: List<Row> = [
    Row { when: [at_most("grams", 2000)], then: :finish("posted") },
    Row { set: [("grams", :number(2001))], then: :forward("intake") },
  ]

  tables = [Table { name: "intake", rows: intake }, Table { name: "customs", rows: customs }]
  network = Network(fields, tables)
  report = network.trace("intake")
  for flow in report.flows { Console.print("{flow}") }

  for flow in report.bypassing("customs", within: [one_of("zone", ["world"])]) {
    Console.print("These miss customs: {flow.inputs}")
    Console.print("One of them takes {network.run("intake", flow.inputs.example()).path}")
  }
}
```
```text
grams is 1..=100: intake[0] -> posted
grams is 101..=2000 and zone is world: intake[1] -> customs[0] -> posted
grams is 2001 and zone is world: intake[1] -> customs[1] -> back to intake[1]
grams is 2002..=30000 and zone is world: intake[1] -> customs[1] -> intake[1] -> customs[1] -> back to intake[1]
grams is 101..=30000 and zone is home: intake, where no row matches
These miss customs: grams is 1..=100 and zone is world
One of them takes [intake[0]]
```
`intake[1]` is the row at position 1 of intake, counting from 0. demo/main.stet is a larger example.

## Describing tables
| To | Write |
|-|-|
| Declare a field, with every value that it can have | `Field.number(name, low, high)`, `Field.choice(name, names)` |
| Test a number. Ranges include both ends | `between`, `at_least`, `at_most`, `among(field, numbers)` |
| Test a choice | `one_of(field, names)` |
| Pass the other values instead | `test.negated()` |
| Test several ranges at once | `Test { field, values: :numbers([Range { low, high }, …]) }` |
| Assign | `set: [("grams", :number(5)), ("zone", :name("home"))]` |
| Act, after assigning | `then: :forward(table)`, `then: :finish(ending)` |

A row matches if all of its tests pass, and the first row that matches applies. A misspelled name,
a backward range or an assignment outside a field's values fails with a `Problem` that says where.

## Asking questions
| Call | What it returns |
|-|-|
| `network.trace(start, within, exceptions)` | A report on the inputs that pass the tests in `within`, apart from those that pass all of one list of tests in `exceptions`. Leave both out to trace every input. |
| `network.run(start, input)` | One input's `path`, `outcome` and last `fields`. An input is a Map from field names to values. |
| `report.flows` | A flow for each path that's taken, with its `inputs`, `path`, `outcome` and `rewrites`. |
| `report.reaching(ending)`, `loops()`, `unmatched()` | The flows with that outcome. `endings()` lists the names. |
| `report.bypassing(table, within, excused)` | The parts of flows that never enter the table. `within` says which inputs have to, and `excused` lists endings that needn't. |
| `flow.inputs.example()`, `has(input)` | The region's least input, and whether it has a given one. |
| `flow.inputs.example_near(usual)` | The region's input that's most like your usual values, as the next section explains. |
| `flow.inputs.within()`, `exceptions()` | The region as tests, in the form that `trace` takes. |

Regions, and the tests that you give `trace` and `bypassing`, are always about the original values.
An input loops when it's sent to a table that it has already entered with all its fields the same.

## Examples with usual values
The least input is seldom one that anybody would send. To get a likelier one, give usual values for
any of the fields. This goes on from the first example:

```stet
  for flow in report.flows {
    example = flow.inputs.example_near(
      Map.of_pairs([("grams", :number(500)), ("zone", :name("world"))])
    )

    Console.print("{example["grams"]} grams, {example["zone"]}")
  }
```
```text
100 grams, world
500 grams, world
2001 grams, world
2002 grams, world
500 grams, home
```

The example is always one of the region's inputs, as it came in. It's chosen in three steps:
1. A field gets its usual value if the region has inputs with that value.
2. A number that didn't gets the nearest value that those inputs do have, or the lower of two that are
   equally near. A choice that didn't is treated as if it had no usual value.
3. The remaining fields are as low as they can be.

Each step takes the fields in their declared order, and chooses among the inputs that have every value
settled so far. So if two usual values can't go together, the field that was declared first keeps its
own. No usual value is given up to bring another field nearer.

An unknown field, the wrong kind of value, or a value that the field can't have fails with a `Problem`
that names the field. For a change's region, a value need only belong to one version.

## Comparing two versions
This goes on from the first example, and edits intake's first row:

```stet
  var edited = tables
  edited[0].rows[0] = Row {
    when: [at_most("grams", 150)],
    set: [("zone", :name("home"))],
    then: :finish("posted"),
  }

  comparison = network.compare(Network(fields, edited), "intake")
  for change in comparison.changes { Console.print("{change}") }

  for change in comparison.newly_bypassing("customs", within: [one_of("zone", ["world"])]) {
    Console.print("These now miss customs: {change.inputs}")
  }
```
```text
grams is 1..=100 and zone is world: fields; was intake[0] -> posted, setting nothing; now intake[0] -> posted, setting zone to home
grams is 101..=150 and zone is world: route and fields; was intake[1] -> customs[0] -> posted, setting nothing; now intake[0] -> posted, setting zone to home
grams is 101..=150 and zone is home: outcome; was intake, where no row matches; now intake[0] -> posted
These now miss customs: grams is 101..=150 and zone is world
```

| Call | What it returns |
|-|-|
| `older.compare(newer, start, within, exceptions, ignored)` | A comparison of the inputs that `within` and `exceptions` select, as they do for `trace`. `ignored` lists fields whose last values don't matter, such as scratch marks. They still count for loops. |
| `comparison.changes` | A change for each pair of paths and set of kinds, with its `inputs` and `kinds`. Its `before` and `after` have each version's `path`, `outcome` and `rewrites`. |
| `comparison.of_kind(kind)` | The changes that have that kind, with or without others. |
| `comparison.newly_bypassing(table, within, excused)` | The parts of changes that bypass the table in the new version, and didn't in the old. The old version has to have the table. The endings need only be in one version. |

| Kind | What's true of each of the change's inputs |
|-|-|
| `:outcome` | It has different endings, or differs between finishing, looping and matching nothing. |
| `:route` | Its paths have different lists of tables. Row positions don't count. |
| `:fields` | It finishes in both, and some field ends with different values. Writing the value that it already has is no difference. |
| `:added`, `:removed` | Only the new version's fields allow it, or only the old's. The change has no other kind, and its `before` or its `after` is none. |

Fields and choices are matched by name, and your tests may name a choice that either version has. A
field that only one version has is refused, and so is one that's a number in one and a choice in the
other. So when you add a field, declare it in both versions, though the old one's rows never use it.

A change's `inputs` answer all that a flow's do. The old version's declared order decides their
examples, for both fields and choices. Choices that only the new version has come after the old ones,
in the new version's order.

Asking for the new bypasses of a table that only the new version has fails with `:new_table`, whatever
else you ask. Every old input missed that table, so an empty answer would be a false all-clear. To find
all that miss a new table, trace the new version and ask for `bypassing`. A table that neither version
has fails with `:unknown_table`.

## What's proved
These hold for any fields and tables, as you wrote them. meanings.stet says what a test, an
assignment and a journey mean, and what counts as valid. The proofs are only as right as that file.
- Every call ends, whatever loops the tables have. That doesn't say how soon.
- Building a network, a run, a trace, a comparison and each question fail exactly when what you pass
  isn't valid.
- A run takes the first matching row of each table, and makes its assignments. It ends as a loop at
  the first time that a table and all the fields would repeat, and at no other time. An input that's
  said to loop really would be forwarded forever.
- Each input that your tests select is in exactly one flow, and no other input is in any.
- Running any of a flow's inputs singly succeeds, and gives the flow's path and outcome. It ends with
  the flow's rewrites, and with its other fields unchanged.
- A region's `has` says just which inputs it has, and its example is one of them. Its `within` and
  `exceptions` select exactly those inputs, and a trace of its network accepts them. For a change, that
  holds in each of the two versions that allows its inputs.
- An example with usual values is one of the region's inputs. It has all of your usual values if any
  input of the region does. If you give none, it's the plain example.
- Where it can't have them all, it keeps each usual value that it can, and then has the nearest numbers
  that are left. In both steps, a field that was declared earlier wins.
- `reaching`, `loops` and `unmatched` return exactly the flows with that outcome, in the report's
  order. `endings` lists each row's ending once, so together they miss no flow.
- `bypassing` returns exactly the traced inputs that have to visit the table, never enter it and aren't
  excused. Each keeps its flow's path, outcome and rewrites.
- Each selected input that differs in any of the five kinds is in exactly one change, which has exactly
  the kinds that are true of it. No other input is in any. `of_kind` returns just the changes that
  have the kind.
- A change has a `before` exactly when the old version allows its inputs, and an `after` exactly when
  the new one does. Running any of them singly in that version succeeds, and gives that path, outcome
  and rewrites.
- `newly_bypassing` returns exactly the selected inputs that have to visit the table, bypass it in the
  new version and didn't in the old. Each comes once, with its change's kinds, `before` and `after`.
  So an empty answer doesn't show that nothing misses the table. It always fails for a table that the
  old version lacks.
- If a comparison of every input and field finds no change, whatever finished in the old version
  finishes in the new one, with the same ending and fields.
- Nothing panics: no index is out of range, no sum overflows, and the stack never runs out.

These rules are about the values that calls return. That a printed region, flow or change says the
same is only tested. A call can also still run out of memory, and then it never returns.

`stet add` still reports five loops and a call of `panic`. It doesn't count the proofs that the loops
end and the call is never reached, which `stet prove deps` checks. You can put `claim terminates` and
`claim never panics` on your own function that traces, compares, runs or asks for examples, as
slow/importer.sh checks. But a program that traces can't yet say `must terminate` or `must not panic`
as a whole, since those lines refuse the same code that the claims accept.

## What's only tested
Whole reports are compared with a separate model that follows every input singly, on 2,000 random
networks with random fields and starting tables. So are whole comparisons, on 2,000 random edits.
That also covers these, which aren't proved:
- The order of flows, and that no path is reported twice.
- The order of changes and of their kinds, and that no pair of paths is reported twice with the same
  kinds.
- That an example is its region's least input.

Examples with usual values are compared with a model too, on 1,000 random edits and 2,000 regions with
many exceptions. Only tests show that their remaining fields are as low as they can be.

Which `Problem` a mistake gives, that a region's description is short, and all printed text are
tested by examples. No limit on time or memory is proved. tests/scale.tests sets some for many fields,
for long sets with many exceptions, for long lists of names, for comparing many flows, and for usual
values on many fields or in a wide gap. tests/prices.tests sets some for price lists whose fields are
in any order, and checks that their examples are still the least. tests/hidden_rows.tests sets some for
repeated blocks, nested rows and one-row edits of them.

## Time and memory
The width of a range costs nothing. What usually counts is the number of paths, and the square of a
table's rows and of a path's length. test/large.stet times these, here on one core of an optimized
build:

| Network | Flows | Time |
|-|-:|-:|
| One table of 10,000 address prefixes | 9,906 | 0.4 s |
| One table with a row for each of 100 × 100 pairs | 10,000 | 1 s |
| 3 firewalls of 2,000 rows, one after another | 44,563 | 1 s |
| 5 tables of 200 rows that rewrite 12 fields and forward to each other | 92,768 | 4 s |
| A loop of 4,096 hops | 1 | 0.2 s |

The order of the fields decides the examples, but you needn't choose it for speed. A price list with
30 kinds, each priced in 20 bands of a measure of its own, traces in about 0.01 s even if its kind is
declared last. With its rows in the worst order that we found, it takes 2 s.

A comparison traces the old version, and then each of its flows through the new one, so a flow only
meets the new paths that its own inputs take. But each flow is tried against the rows on its way, so
that usually takes several times as long as a trace. A new first row in the second of those firewalls
gives 4,759 changes in 4 s. A network keeps a copy of its tables for this.

A row that one earlier row hides costs a flow very little, in whatever order a second table or version
lists it. test/hidden_rows.stet times these:

| Network | Call | Time |
|-|-|-:|
| 1,000 nested size classes on two fields | Comparing a one-row edit | 0.1 s |
| 2,000 blocks and then 2,000 routes | Comparing a one-row edit | 1 s |
| The same, with a second table that repeats the blocks | A trace | 0.7 s |

Finding examples with a usual port for all 44,563 of the firewalls' flows takes 0.05 s. Each usual
value can cost a search of the region, like the one that a trace makes for a row. A number that the
region lacks can cost about 65 more, however far away the nearest is.

A run of test/large.stet peaks at 200 MB. Each flow keeps a set of values for every field, and up to one
exception for each row that it has passed. A trace of one row on 100,000 fields takes 50 MB.

The package sets no limit, and some small networks are too much for it. Thirty tables that each
split the inputs in two have a billion paths. Deciding whether any input gets past a list of rows is
NP-complete, and it's slowest for a row that earlier rows only hide between them:
- On two fields, time can grow with the cube of the rows. 1,000 rows that are each hidden by 2,000
  others take about 10 s.
- Every flow that meets such a row pays for the rows that hide it, so a comparison can then take far
  longer than a trace. If 1,000 routes follow 1,000 rows that are each hidden by up to 200 others, a
  trace takes 0.1 s and a comparison about 6 s.
- On many fields, it can grow exponentially. 300 random rows on 40 yes-or-no fields take about 3 s,
  though that varies widely, and on 50 about 25 s. A table of 405 rows, which matches any input that has
  the same one of 9 values in two of its 10 fields, takes 3 s.

If you don't trust the tables, run the trace or the comparison under a limit on its time and memory.
