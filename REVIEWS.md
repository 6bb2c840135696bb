# Reviews

## 2027-01-08, of 29be0a3
I found no wrong answer and no panic. I found two ordinary shapes of network that take minutes where
seconds would do. Times are from an optimized build of a program that imports the package.

### Bugs
Both use the number fields `source`, `dest` and `port`, each 0 to 65,535, and these rows:
```stet
blocks = List.filled_by(n, i => Row {
  when: [among("source", [i]), among("port", [22])],
  then: :finish("dropped"),
})

routes = List.filled_by(n, i => Row { when: [among("dest", [i])], then: :finish("sent") })
```

**1. Comparing a one-row edit takes eight minutes, where a trace takes a second.**
- Input: the old version is one table of `blocks + routes`. In the new one, the last row finishes with
  "dropped". Compare them on every input.
- Right answer: one change, in seconds. README.md says that a comparison "takes several times as long
  as a trace", and that what usually counts is the square of a table's rows. It warns of the cube for
  rows that earlier ones hide, but every row here is reached.
- What it did: it found the one change, but took eight times as long whenever the rows doubled.

  | n | Flows | Trace of either version | Comparison |
  |-:|-:|-:|-:|
  | 1,000 | 2,001 | 0.06 s | 7.6 s |
  | 2,000 | 4,001 | 0.2 s | 60 s |
  | 4,000 | 8,001 | 1 s | 476 s |

  Random tables do it too, even when compared with themselves. 4,000 rows that each test ranges on 3
  of 8 fields trace in 0.4 s, and compare in 174 s. A firewall of 20,000 rows on 5 fields traces in 5 s,
  and compares in 175 s.

**2. A trace takes over three minutes if a second table repeats the first one's blocks.**
- Input: table t is `blocks + routes`, but its routes forward to u. Table u is `blocks`, and then a row
  that finishes everything with "sent". Trace every input from t, with n of 3,000.
- Right answer: 6,001 flows, in seconds. Without its copy of `blocks`, u gives as many flows in 0.8 s,
  and two teams often keep the same blocklist. README.md's warning is about rows that earlier ones
  "only hide between them", but each of these is hidden by a single row, which is identical to it.
- What it did: it gave 6,001 flows in 200 s. It took 7.5 s with n of 1,000, and 59 s with 2,000.

### For the owner to decide
README.md or NOTES.md allows each of these, but they could hurt a user. The examples start from
README.md's postal network.
- **A new required table never has new bypasses, unless an input was added or had been excused.** Add
  a table named screening, and send only intake[1] through it. `newly_bypassing("screening")` for world
  is empty, though world parcels of 1 to 100 grams miss it. A team that checks its edits that way gets
  an all-clear on the very edit that brings the table in. Should that call report them, or be refused?
- **A requirement can't be put on a rewritten value.** If a row changes home to world and posts it,
  `bypassing("customs")` for world is empty, though those parcels leave as world without customs.
- **A requirement that no input can meet gives an all-clear.** `bypassing("customs")` for at least
  200,000 grams, a slip for 20,000, is empty. A misspelled choice or ending would have been refused.
- **A long set can be paid for in every flow.** One row drops 100,000 scattered sources. Each later row
  tests `at_least("source", 256)` and its own port. With 500 of those the trace peaks at 1 GB, and with
  2,000 at 4 GB, so a table of ordinary size could use up a machine's memory.
- **Printed names aren't quoted.** A choice named "not eu" and a negated test of eu both print as
  "zone is not eu". A name with a newline breaks the printed line in two.
- **Usual values that clash** behave as the open question in NOTES.md says. A usual 50 grams and home
  gives 40 home, though the ticket's "nearest value that the region's inputs do have" is 44.

### What else I tried
- The ticket's cases 4 to 7, case 1's flows, usual values at both ends of Int, and a number given for
  a choice. All were right.
- 8,304 regions of flows and changes, from 150 networks of 40 rows that rewrite and loop, and whose
  new versions reorder their fields. Each plain example, and four with usual values, matched a search
  of all 3,125 inputs.
- Usual values for every field, on each flow of 27 large networks with up to 40 fields. Each example
  took its flow's path, and the slowest took 42 ms.
- Printing a `Problem` that's nested a million deep, which works. `stet add` reports what README.md
  says it does, and `stet prove deps` passes.

## 2027-01-08, of 8e4f3a0
A second look at the same code. I found no wrong answer and no panic, but three more inputs that take
minutes. Times are from `stet build` of a program that imports the package, and varied from run to run.

### Bugs
**1. A table of 140 rows takes over 15 minutes to trace if its `kind` field is declared last.**
- Input: a price list where each of k kinds of item is priced by a measure of its own, in 20 bands.
  Trace every input.
  ```stet
  measures = List.filled_by(k, i => Field.number("x{i}", 0, 1999))
  kind = Field.choice("kind", List.filled_by(k, i => "k{i}"))
  rows = List.filled_by(k * 20, i => Row {
    when: [one_of("kind", ["k{i / 20}"]), between("x{i / 20}", i % 20 * 100, i % 20 * 100 + 99)],
    then: :finish("priced"),
  })
  ```
- Right answer: a flow for each row, at once, as it gives when `kind` is declared first. README.md warns
  of exponential time "on many fields", with 20 and 40 as its examples, and of hidden rows. Here there
  are 7 or 8 fields, and no two rows overlap. Nothing says that the fields' order affects the time.
- What it did:

  | k | Rows | Fields `[kind] + measures` | Fields `measures + [kind]` |
  |-:|-:|-:|-:|
  | 5 | 100 | under 1 ms | 3.5 s |
  | 6 | 120 | under 1 ms | 125 s |
  | 7 | 140 | under 1 ms | stopped after 900 s |

  It can also come after a quick trace. With k of 6, give `kind` a further choice, "other", that no row
  takes. The trace takes under 1 ms, but `bypassing` an unused table, for every kind but that, takes 124 s.

Bugs 2 and 3 use nested size classes, on number fields that are each 0 to 100,000:
```stet
classes = List.filled_by(n, i => Row {
  when: names.map(name => at_most(name, 10 * (i + 1))),
  then: :finish("sent"),
})
```

**2. Comparing a one-row edit of 1,000 rows on two fields takes 12 minutes.**
- Input: `names` is length and width. In the new version, the last row finishes with "held".
- Right answer: one change, in seconds. This may be the last review's bug 1 in a worse form, so try a
  fix on both. Here time grows nearly with the fourth power of the rows, where the worst that README.md
  gives for two fields is the cube.
- What it did: it found the one change in 4 s with n of 250, 54 s with 500, and 737 s with 1,000. A trace
  of the 1,000 rows takes 0.05 s.

**3. Examples with one usual value take four minutes, where the trace took half a second.**
- Input: `names` is length, width and height, and n is 3,000. Trace every input, and ask each of the
  3,001 flows for `example_near` with a usual height of 5.
- Right answer: in seconds. Every flow has inputs of that height, and README.md says that such a value
  costs a search "like the one that a trace makes for a row". So all of them should cost about one trace.
- What it did: it took 228 s. It took 6 s with n of 1,000, and 47 s with 2,000.

### For the owner to decide
README.md or NOTES.md allows each of these, but they could hurt a user.
- **A slip in the starting set gives an all-clear.** `exceptions: [[]]` leaves out every input, so a
  trace has no flows, and comparing two different networks finds no change. A trace within both
  `one_of("zone", ["home"])` and `one_of("zone", ["world"])`, meant as either, is empty too.
- **A printed loop doesn't always say where it starts.** README.md's fourth flow ends "back to
  intake[1]", but has two hops of that name. Only the second is in the loop.
- **One new choice makes every change list all the old ones.** Add a choice to a field of 20,000 that no
  row tests, and change the endings of 1,000 rows. The changes' regions then print as 149 MB.
- **A missing start table doesn't name the version.** A comparison says "there's no table named
  intake" whichever one lacks it.

### What else I tried
- 8,000 random edits, against a separate model in Python that reads the printed text back. They had
  fields with gaps and values at both ends of Int, reordered fields and choices, starting exceptions and
  ignored fields. All 41,023 flows, changes, bypasses and new bypasses had the right inputs, text and
  order, and the right examples with and without usual values.
- README.md's three examples, which print what it shows. A network with no fields, and 200 tasks that
  trace one network, were right too.
- 10,000 address rewrites, 20,000 choices with a row each, 1,000 yes-or-no fields and a hop count of
  1,024. Each traced in under 10 s.
