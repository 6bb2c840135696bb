// Gives numbers to the names of fields, choices, tables and endings, since core/ only knows
// numbers.

part of tabletrace

// Names, numbered in the order that they were added.
type Names { list: List<Text> = [], positions: Map<Text, Size> = Map() }
  claim every at, name in @list { @positions.get(name) == at }
  claim every name, at in @positions { at < @list.size and @list[at] == name }

spec fn Names.are_tables_of(self, tables: [Table]) -> Bool {
  @list.size == tables.size and every at, table in tables { @list[at] == table.name }
}

spec fn Names.are_endings_of(self, tables: [Table]) -> Bool {
  opaque
  every name: Text { @positions.has(name) == has_ending(tables, name) }
}

// Returns false if the name was there already.
fn Names.add(edit self, name: Str) -> Bool {
  claim result == not (old @list).has(name)
  claim @list == if result { old @list + [name] } else { old @list }

  if @positions.has(name) { return false }
  @positions[name] = @list.size
  @list.push(name)
  true
}

// Leaves out each name that has come before.
fn Names.of(list: [Text]) -> Names {
  claim every name: Text { result.list.has(name) == list.has(name) }

  var names = Names {}
  for name in list { _ = names.add(name) }
  names
}

fn Names.of_tables(tables: [Table]) -> Names {
  claim succeeds == tables.all_distinct(table => table.name)
  claim if succeeds { result.are_tables_of(tables) }

  var names = Names {}
  for at, table in tables {
    invariant names.are_tables_of(tables[..at])

    if not names.add(table.name) { fail Problem.duplicate_table(table.name) }
  }

  names
}

fn Names.of_endings(tables: [Table]) -> Names {
  claim result.are_endings_of(tables)

  var names = Names {}
  for done, table in tables {
    for at, row in table.rows {
      invariant every name: Text {
        names.list.has(name)
          == (has_ending(tables[..done], name) or any earlier in table.rows[..at] {
            earlier.then is :finish(ending) and ending == name
          })
      }

      if row.then is :finish(ending) { _ = names.add(ending) }
    }
  }

  names
}

fn table_position(table_names: Names, name: Str) -> Size {
  table_names.positions.get(name) else fail Problem.unknown_table(name)
}

fn ending_position(ending_names: Names, name: Str) -> Size {
  ending_names.positions.get(name) else fail Problem.unknown_ending(name)
}
