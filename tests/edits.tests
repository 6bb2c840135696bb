// Compares the comparisons of random edits with the model, which runs each input in both versions.
import random
import tabletrace { Change, Comparison, Course, Difference, Input, Journey, Network }
import ./answers { journey_of, owners_of }
import ./generators { ending_names, pick, some_tests, some_versions }
import ./model {
  all_inputs, fields_of_both, is_in, journey_in, model_bypasses, model_kinds, passes_all,
  place_in_order,
}

// A version has no journey for an input that it doesn't allow.
data Fate { input: Input, before: Journey?, after: Journey?, kinds: List<Difference> }

// No two changes have the same place, since there's one for each pair of paths and set of kinds.
fn place_of(change: Change) -> (Bool, List<Int>, Bool, List<Int>, Bool) {
  (
    change.before is none,
    place_in_order(change.before?.path else []),
    change.after is none,
    place_in_order(change.after?.path else []),
    not change.kinds.has(:fields),
  )
}

// Expects the changes to have each wanted input once, with its fate, and to have no other input.
fn expect_changes(changes: [Change], fates: [Fate], is_wanted: fn(Fate) -> Bool) {
  owners = owners_of(fates.map(fate => fate.input), changes.map(change => change.inputs))
  for at, fate in fates {
    expect (owners[at] is not none) == is_wanted(fate)
    change = changes[owners[at] else continue]
    expect change.kinds == fate.kinds
    expect journey_of(change.before, fate.input) == fate.before
    expect journey_of(change.after, fate.input) == fate.after
  }

  for at in 1..changes.size { expect place_of(changes[at - 1]) < place_of(changes[at]) }
}

fn expect_retraced(network: Network, start: Str, change: Change, taken: Course?) {
  course = taken else return
  again = network.trace(start, change.inputs.within(), change.inputs.exceptions())
  expect again.flows.map(flow => flow.path) == [course.path]
}

fn expect_agreement(seed: Int) {
  var rng = random.new(seed)
  (older, newer) = some_versions(edit rng)
  fields = fields_of_both(older, newer)
  within = if rng.chance(0.3) { some_tests(edit rng, fields) } else { [] }
  exceptions =
    List.filled_by(rng.below(3), _ => some_tests(edit rng, fields)).filter(tests => tests.size > 1)
  ignored = fields.map(field => field.name).filter(_ => rng.chance(0.15))
  fates = all_inputs(fields).map(input => {
    (before, after) = (journey_in(older, input), journey_in(newer, input))
    Fate { input, before, after, kinds: model_kinds(before, after, ignored) }
  })

  (was, now) = (Network(older.fields, older.tables), Network(newer.fields, newer.tables))
  comparison = was.compare(now, older.start, within, exceptions, ignored)
  expect_changes(comparison.changes, fates, fate => {
    is_in(within, exceptions, fate.input) and not fate.kinds.is_empty()
  })

  started = fates.filter(fate => is_in(within, exceptions, fate.input))
  kind = pick(edit rng, Difference.all)
  expect_changes(comparison.of_kind(kind), started, fate => fate.kinds.has(kind))

  tables = older.tables + newer.tables
  var table = pick(edit rng, tables).name
  required = some_tests(edit rng, fields)
  excused = ending_names.filter(ending => {
    tables.any(other => other.rows.any(row => row.then == :finish(ending))) and rng.chance(0.5)
  })

  if older.tables.all(other => other.name != table) {
    expect comparison.newly_bypassing(table, required, excused) fails :new_table(_)
    table = pick(edit rng, older.tables).name
  }

  bypasses = comparison.newly_bypassing(table, required, excused)
  expect_changes(bypasses, started, fate => {
    passes_all(required, fate.input)
      and model_bypasses(fate.after, table, excused)
      and not model_bypasses(fate.before, table, excused)
  })

  for change in comparison.changes + bypasses {
    expect_retraced(was, older.start, change, change.before)
    expect_retraced(now, older.start, change, change.after)
  }
}

test "comparisons agree with the model" (seed: Int) { expect_agreement(seed) }

test "comparisons agree with the model on 2,000 fixed edits" {
  set_time_limit(120s)
  for seed in 0..2000 { expect_agreement(seed) }
}

fn fixed_comparison(seed: Int) -> Comparison {
  var rng = random.new(seed)
  (older, newer) = some_versions(edit rng)
  Network(older.fields, older.tables).compare(Network(newer.fields, newer.tables), older.start)
}

fn have_same_paths(a: Change, b: Change) -> Bool {
  a.before?.path == b.before?.path and a.after?.path == b.after?.path
}

test "those edits give every set of kinds, and pairs of paths that give two changes" {
  comparisons = List.filled_by(2000, seed => fixed_comparison(seed).changes)
  changes = comparisons.flat_map(found => found)
  groups = changes.group_by(change => change.kinds)
  expect groups.size == 9 and groups.all((_, group) => group.size > 20)
  expect changes.count(change => not change.inputs.exceptions().is_empty()) > 100
  expect comparisons.count(found => found.is_empty()) > 100
  expect comparisons.count(found => any at in 1..found.size {
    have_same_paths(found[at - 1], found[at])
  }) > 20
}
