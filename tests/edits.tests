// Compares random edits of random networks with a model that runs each input in both versions. The
// model is written from the ticket, works on names, and calls nothing of the package's.
import random { Rng }
import tabletrace {
  Change, Comparison, Course, Difference, Field, Input, Journey, Network, Row, Table, Test, Values,
}
import ./model {
  Sample, all_inputs, choice_names, ending_names, is_in, model_journey, passes_all, pick,
  place_in_order, some_ranges, some_row, some_sample, some_tests, table_names, values_of,
}

// A version has no journey for an input that it doesn't allow.
data Fate { input: Input, before: Journey?, after: Journey?, kinds: List<Difference> }

fn allows(fields: [Field], input: Input) -> Bool {
  fields.all(field => values_of(field).has(input[field.name]))
}

fn journey_in(version: Sample, input: Input) -> Journey? {
  if allows(version.fields, input) {
    model_journey(version.tables, version.start, input)
  } else {
    none
  }
}

fn ending_of(journey: Journey) -> Text {
  match journey.outcome {
    :finished(ending) => "finished {ending}"
    :looped(_) => "looped"
    :unmatched => "unmatched"
  }
}

fn model_kinds(was: Journey?, now: Journey?, ignored: [Text]) -> List<Difference> {
  before = was else return if now is none { [] } else { [:added] }
  after = now else return [:removed]
  var kinds = List<Difference>()
  if ending_of(before) != ending_of(after) { kinds.push(:outcome) }
  if before.path.map(hop => hop.table) != after.path.map(hop => hop.table) { kinds.push(:route) }
  if before.outcome is :finished(_)
      and after.outcome is :finished(_)
      and before.fields.any(
        (name, value) => after.fields[name] != value and not ignored.has(name)
      ) {
    kinds.push(:fields)
  }

  kinds
}

fn model_bypasses(taken: Journey?, table: Str, excused: [Text]) -> Bool {
  journey = taken else return false
  journey.path.all(hop => hop.table != table)
    and excused.all(ending => journey.outcome != :finished(ending))
}

// The values of both versions, in the order that README.md gives for the least example.
pub fn fields_of_both(older: Sample, newer: Sample) -> List<Field> {
  older.fields.map(field => {
    other = newer.fields.first_where(other => other.name == field.name) else panic("both have it")
    values: Values = match (field.values, other.values) {
      (:names(names), :names(more)) => :names(names + more.filter(name => not names.has(name)))
      (:numbers(ranges), :numbers(more)) => :numbers(ranges + more)
      else => panic("a field keeps its kind")
    }

    Field { name: field.name, values }
  })
}

// The new values may be more, fewer, in another order or entirely different.
fn edited_field(edit rng: Rng, field: Field) -> Field {
  if rng.chance(0.6) { return field }
  values: Values = match pick(edit rng, values_of(field)) {
    :number(near) => some_ranges(edit rng, near)
    :name(_) => :names(rng.sample(choice_names, 1 + rng.below(4)))
  }

  Field { name: field.name, values }
}

// Drops what the new fields and tables no longer have.
fn mended(take row: Row, fields: [Field], tables: [Text]) -> Row {
  var kept = row
  for field in fields {
    kept.set.retain(((name, value)) => name != field.name or values_of(field).has(value))
    for edit test in kept.when {
      if test.field == field.name and test.values is :names(names) {
        test.values = :names(names.filter(name => values_of(field).has(:name(name))))
      }
    }
  }

  if kept.then is :forward(next) and not tables.has(next) { kept.then = :finish("kept") }
  kept
}

fn edited(edit rng: Rng, older: Sample) -> Sample {
  var fields = older.fields.map(field => edited_field(edit rng, field))
  rng.shuffle(edit fields)
  var names = table_names.filter(name => name == older.start or rng.chance(0.85))
  rng.shuffle(edit names)
  tables = names.map(name => {
    var rows = List<Row>()
    for row in (older.tables.first_where(table => table.name == name)?.rows else []) {
      other = some_row(edit rng, fields, names)
      kept = mended(row, fields, names)
      match rng.below(12) {
        0 => {}
        1 => rows.extend([other, kept])
        2 => rows.push(Row { ..kept, then: other.then })
        3 | 4 => rows.push(Row { ..other, when: kept.when })
        5 | 6 => rows.push(Row { ..kept, set: other.set })
        else => rows.push(kept)
      }
    }

    if rng.chance(0.5) { rows.push(some_row(edit rng, fields, names)) }
    Table { name, rows }
  })

  Sample { fields, tables, start: older.start }
}

// Fields are only compared if both versions finish, so many of these samples finish more often.
pub fn some_versions(edit rng: Rng) -> (Sample, Sample) {
  var older = some_sample(edit rng)
  share = pick(edit rng, [0.0, 0.5, 0.8])
  for edit table in older.tables {
    for edit row in table.rows {
      if rng.chance(share) { row.then = :finish(pick(edit rng, ending_names)) }
    }

    if rng.chance(share) { table.rows.push(Row { then: :finish("kept") }) }
  }

  (older, edited(edit rng, older))
}

fn journey_of(taken: Course?, input: Input) -> Journey? {
  course = try taken
  var fields = copy input
  for field, value in course.rewrites { fields[field] = value }
  Journey { path: course.path, outcome: course.outcome, fields }
}

// No two changes have the same place, since there's one for each pair of paths and set of kinds.
fn place_of(change: Change) -> (Bool, List<Int>, Bool, List<Int>, Bool) {
  (
    change.before is none,
    place_in_order(change.before?.path else []),
    change.after is none,
    place_in_order(change.after?.path else []),
    not change.kinds.has(:fields),
  )
}

// Expects the changes to have each wanted input once, with its fate, and to have no other input.
fn expect_changes(changes: [Change], fates: [Fate], is_wanted: fn(Fate) -> Bool) {
  var members = changes.map(_ => List<Input>())
  descriptions = changes.map(change => (change.inputs.within(), change.inputs.exceptions()))
  for fate in fates {
    var count = 0
    for at, change in changes {
      is_member = change.inputs.has(fate.input)
      expect is_member == is_in(descriptions[at].0, descriptions[at].1, fate.input)
      if not is_member { continue }
      count += 1
      members[at].push(fate.input)
      expect change.kinds == fate.kinds
      expect journey_of(change.before, fate.input) == fate.before
      expect journey_of(change.after, fate.input) == fate.after
    }

    expect count == Int(is_wanted(fate))
  }

  for at, change in changes {
    expect members[at].first() == change.inputs.example()
    expect at == 0 or place_of(changes[at - 1]) < place_of(change)
  }
}

fn expect_retraced(network: Network, start: Str, change: Change, taken: Course?) {
  course = taken else return
  again = network.trace(start, change.inputs.within(), change.inputs.exceptions())
  expect again.flows.map(flow => flow.path) == [course.path]
}

fn expect_agreement(seed: Int) {
  var rng = random.new(seed)
  (older, newer) = some_versions(edit rng)
  fields = fields_of_both(older, newer)
  within = if rng.chance(0.3) { some_tests(edit rng, fields) } else { [] }
  exceptions =
    List.filled_by(rng.below(3), _ => some_tests(edit rng, fields)).filter(tests => tests.size > 1)
  ignored = fields.map(field => field.name).filter(_ => rng.chance(0.15))
  fates = all_inputs(fields).map(input => {
    (before, after) = (journey_in(older, input), journey_in(newer, input))
    Fate { input, before, after, kinds: model_kinds(before, after, ignored) }
  })

  (was, now) = (Network(older.fields, older.tables), Network(newer.fields, newer.tables))
  comparison = was.compare(now, older.start, within, exceptions, ignored)
  expect_changes(comparison.changes, fates, fate => {
    is_in(within, exceptions, fate.input) and not fate.kinds.is_empty()
  })

  started = fates.filter(fate => is_in(within, exceptions, fate.input))
  kind = pick(edit rng, Difference.all)
  expect_changes(comparison.of_kind(kind), started, fate => fate.kinds.has(kind))

  tables = older.tables + newer.tables
  var table = pick(edit rng, tables).name
  required = some_tests(edit rng, fields)
  excused = ending_names.filter(ending => {
    tables.any(other => other.rows.any(row => row.then == :finish(ending))) and rng.chance(0.5)
  })

  if older.tables.all(other => other.name != table) {
    expect comparison.newly_bypassing(table, required, excused) fails :new_table(_)
    table = pick(edit rng, older.tables).name
  }

  bypasses = comparison.newly_bypassing(table, required, excused)
  expect_changes(bypasses, started, fate => {
    passes_all(required, fate.input)
      and model_bypasses(fate.after, table, excused)
      and not model_bypasses(fate.before, table, excused)
  })

  for change in comparison.changes + bypasses {
    expect_retraced(was, older.start, change, change.before)
    expect_retraced(now, older.start, change, change.after)
  }
}

test "comparisons agree with the model" (seed: Int) { expect_agreement(seed) }

test "comparisons agree with the model on 2,000 fixed edits" {
  set_time_limit(120s)
  for seed in 0..2000 { expect_agreement(seed) }
}

fn fixed_comparison(seed: Int) -> Comparison {
  var rng = random.new(seed)
  (older, newer) = some_versions(edit rng)
  Network(older.fields, older.tables).compare(Network(newer.fields, newer.tables), older.start)
}

fn have_same_paths(a: Change, b: Change) -> Bool {
  a.before?.path == b.before?.path and a.after?.path == b.after?.path
}

test "those edits give every set of kinds, and pairs of paths that give two changes" {
  comparisons = List.filled_by(2000, seed => fixed_comparison(seed).changes)
  changes = comparisons.flat_map(found => found)
  groups = changes.group_by(change => change.kinds)
  expect groups.size == 9 and groups.all((_, group) => group.size > 20)
  expect changes.count(change => not change.inputs.exceptions().is_empty()) > 100
  expect comparisons.count(found => found.is_empty()) > 100
  expect comparisons.count(found => any at in 1..found.size {
    have_same_paths(found[at - 1], found[at])
  }) > 20
}
