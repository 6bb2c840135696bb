// Random networks, edits and questions, which are small enough for the model to try every input.
import random { Rng }
import tabletrace { Field, Input, Range, Row, Table, Test, Values }
import ./model { Sample, all_inputs, values_of }

const field_names: List<Text> = ["w", "x", "y", "z", "X"]
const choice_names: List<Text> = ["red", "green", "blue", "Red", ""]
const table_names: List<Text> = ["a", "b", "c", "d"]
pub const ending_names: List<Text> = ["kept", "dropped", "a"]  // An ending may have a table's name.
const most_inputs = 96

pub fn pick<T: Copy>(edit rng: Rng, items: [T]) -> T { items[rng.below(items.size)] }

// Short ranges near a number, which may overlap, leave gaps or be out of order.
fn some_ranges(edit rng: Rng, near: Int) -> Values {
  :numbers(List.filled_by(1 + rng.below(2), _ => {
    low = near.saturating_add(rng.between(-2, 2))
    Range { low, high: low.saturating_add(rng.below(3)) }
  }))
}

// There are from none to five, and some have the least or the greatest Int.
fn some_fields(edit rng: Rng) -> List<Field> {
  var fields = rng.sample(field_names, pick(edit rng, [0, 1, 2, 2, 3, 3, 4, 4, 5, 5])).map(name => {
    values: Values = if rng.chance(0.4) {
      :names(rng.sample(choice_names, 1 + rng.below(4)))
    } else {
      near = pick(edit rng, [0, 0, 1000, Int.min_value(), Int.max_value()])
      some_ranges(edit rng, near)
    }

    Field { name, values }
  })

  while all_inputs(fields).size > most_inputs { _ = fields.pop() }
  fields
}

pub fn some_tests(edit rng: Rng, fields: [Field]) -> List<Test> {
  if fields.is_empty() { return [] }
  List.filled_by(rng.below(4), _ => {
    field = pick(edit rng, fields)
    values: Values = match (field.values, pick(edit rng, values_of(field))) {
      (:names(names), _) => :names(List.filled_by(rng.below(4), _ => pick(edit rng, names)))
      (_, :number(near)) => some_ranges(edit rng, near)
      else => panic("a field has one kind of value")
    }

    Test { field: field.name, values, is_negated: rng.chance(0.4) }
  })
}

// Most rows forward, so that many inputs come back to a table.
fn some_row(edit rng: Rng, fields: [Field], names: [Text]) -> Row {
  Row {
    when: some_tests(edit rng, fields),
    set: rng.sample(fields, min(rng.below(3), fields.size))
      .map(field => (field.name, pick(edit rng, values_of(field)))),
    then: if rng.chance(0.8) {
      :forward(pick(edit rng, names))
    } else {
      :finish(pick(edit rng, ending_names))
    },
  }
}

fn some_tables(edit rng: Rng, fields: [Field]) -> List<Table> {
  names = rng.sample(table_names, 1 + rng.below(table_names.size))
  names.map(name => Table {
    name,
    rows: List.filled_by(rng.below(7), _ => some_row(edit rng, fields, names)),
  })
}

pub fn some_sample(edit rng: Rng) -> Sample {
  fields = some_fields(edit rng)
  tables = some_tables(edit rng, fields)
  Sample { fields, tables, start: pick(edit rng, tables).name }
}

// The new values may be more, fewer, in another order or entirely different.
fn edited_field(edit rng: Rng, field: Field) -> Field {
  if rng.chance(0.6) { return field }
  values: Values = match pick(edit rng, values_of(field)) {
    :number(near) => some_ranges(edit rng, near)
    :name(_) => :names(rng.sample(choice_names, 1 + rng.below(4)))
  }

  Field { name: field.name, values }
}

// Drops what the new fields and tables no longer have.
fn mended(take row: Row, fields: [Field], tables: [Text]) -> Row {
  var kept = row
  for field in fields {
    kept.set.retain(((name, value)) => name != field.name or values_of(field).has(value))
    for edit test in kept.when {
      if test.field == field.name and test.values is :names(names) {
        test.values = :names(names.filter(name => values_of(field).has(:name(name))))
      }
    }
  }

  if kept.then is :forward(next) and not tables.has(next) { kept.then = :finish("kept") }
  kept
}

fn edited(edit rng: Rng, older: Sample) -> Sample {
  var fields = older.fields.map(field => edited_field(edit rng, field))
  rng.shuffle(edit fields)
  var names = table_names.filter(name => name == older.start or rng.chance(0.85))
  rng.shuffle(edit names)
  tables = names.map(name => {
    var rows = List<Row>()
    for row in (older.tables.first_where(table => table.name == name)?.rows else []) {
      other = some_row(edit rng, fields, names)
      kept = mended(row, fields, names)
      match rng.below(12) {
        0 => {}
        1 => rows.extend([other, kept])
        2 => rows.push(Row { ..kept, then: other.then })
        3 | 4 => rows.push(Row { ..other, when: kept.when })
        5 | 6 => rows.push(Row { ..kept, set: other.set })
        else => rows.push(kept)
      }
    }

    if rng.chance(0.5) { rows.push(some_row(edit rng, fields, names)) }
    Table { name, rows }
  })

  Sample { fields, tables, start: older.start }
}

// Fields are only compared if both versions finish, so many of these samples finish more often.
pub fn some_versions(edit rng: Rng) -> (Sample, Sample) {
  var older = some_sample(edit rng)
  share = pick(edit rng, [0.0, 0.5, 0.8])
  for edit table in older.tables {
    for edit row in table.rows {
      if rng.chance(share) { row.then = :finish(pick(edit rng, ending_names)) }
    }

    if rng.chance(share) { table.rows.push(Row { then: :finish("kept") }) }
  }

  (older, edited(edit rng, older))
}

// Usual values for any number of the fields, in any order.
pub fn some_usual(edit rng: Rng, fields: [Field]) -> Input {
  chosen = rng.sample(fields, rng.below(fields.size + 1))
  Map.of(chosen, field => (field.name, pick(edit rng, values_of(field))))
}
