// A table that some inputs have to visit. Reports and comparisons both find their bypasses by one.

part of tabletrace

// `within` matches the original values of the inputs that have to visit the table.
type Requirement { table: Str, within: Pattern, excused: [Text] }

// The caller checks the table, since a comparison refuses more of them than a report does.
fn Requirement.new(
  schema: Schema,
  ending_names: Names,
  table: Str,
  within: [Test],
  excused: [Text],
) -> Requirement {
  claim succeeds
    == (are_valid_tests(schema.declared, within)
      and every ending in excused { ending_names.positions.has(ending) })

  claim if succeeds {
    result.table == table
      and result.excused == excused
      and schema.is_pattern_for(within, result.within)
      and result.within.fits(schema.columns.size)
  }

  for ending in excused { _ = ending_position(ending_names, ending) }
  Requirement { table, within: schema.pattern(within), excused }
}

// Whether a journey never enters the table, and has no excuse.
fn Requirement.is_missed_by(self, path: [Hop], outcome: Outcome) -> Bool {
  claim result == is_bypass(path, outcome, @table, @excused)

  if path.any(hop => hop.table == @table) { return false }
  not (outcome is :finished(ending) and @excused.has(ending))
}

// The part of the region that has to visit the table, if there is one.
fn Requirement.part_of(self, region: Region) -> Region? {
  proved require @within.fits(region.schema.columns.size)
  claim if result is some(part) {
    identical(part.schema, region.schema) and identical(part.nameable, region.nameable)
  }

  claim every input: SpecInput {
    (result is some(part) and part.includes(input))
      == (region.includes(input) and @within.includes(region.schema.codes_of(input)))
  }

  members = try region.members.within(@within)
  Region { ..region, members }
}
