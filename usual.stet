// Examples that have the caller's usual values, as far as their regions allow.

part of tabletrace

// The region's input that's most like the usual values, which may be for any of the fields.
//
// First each field gets its usual value if it can. Then each number that couldn't gets the nearest
// value, or the lower of two. Last, the other fields are made as low as they can be. Each step goes
// through the fields in their declared order, and never changes one that's been settled.
pub fn Region.example_near(self, usual: Map<Text, Value>) -> Input fails Problem {
  spec fields = @declared_fields()
  claim succeeds == are_valid_usual_values(fields, usual)
  claim if succeeds { @includes(SpecMap.of(result)) }
  claim if succeeds and usual.is_empty() { result == @example() }
  claim terminates
  claim never panics

  // If the region has an input with all the usual values, the example has them all.
  claim every rival: SpecInput {
    if succeeds and @includes(rival) and has_all_usual(rival, usual) {
      has_all_usual(SpecMap.of(result), usual)
    }
  }

  // None of the region's inputs is more like the usual values.
  claim every rival: SpecInput, at: Int {
    if succeeds and @includes(rival) {
      contest = Contest { fields, usual, example: SpecMap.of(result), rival }
      not contest.rival_gains(at) and not contest.rival_is_nearer(at)
    }
  } by {
    contests_agree(@schema.value, Contest { fields, usual, example: SpecMap.of(result), rival }, at)
  }

  @schema.decode(examples.example_near(@members, @schema.encode_usual(usual)))
}

spec fn Column.usual_code(self, usual: Map<Text, Value>) -> Usual {
  value = usual.get(@field) else return :unset
  if value is :name(_) { :choice(@code_of(value)) } else { :number(@code_of(value)) }
}

fn Schema.encode_usual(self, usual: Map<Text, Value>) -> List<Usual> {
  claim succeeds == are_valid_usual_values(@declared, usual)
  claim if succeeds { result == @columns.map(column => column.usual_code(usual)) }

  for field, _ in usual { _ = @position(field) }
  @columns.map(column => column.encode_usual(usual))
}

fn Column.encode_usual(self, usual: Map<Text, Value>) -> Usual {
  claim succeeds == if usual.get(@field) is some(value) { @declared.includes(value) }
  claim if succeeds { result == @usual_code(usual) }

  value = usual.get(@field) else return :unset
  code = @encode(value)
  if @is_choice() { :choice(code) } else { :number(code) }
}

// A rival that wins by names and values also wins by the numbers that stand for them.
proof fn contests_agree(schema: Schema, contest: Contest, at: Int) {
  require contest.fields == schema.declared
    and are_valid_usual_values(schema.declared, contest.usual)
  require is_input(schema.declared, contest.example) and is_input(schema.declared, contest.rival)

  spec usual = schema.columns.map(column => column.usual_code(contest.usual))
  spec example = schema.codes_of(contest.example)
  spec rival = schema.codes_of(contest.rival)
  claim if contest.rival_gains(at) { examples.meets_more(rival, example, usual, at) }
  claim if contest.rival_is_nearer(at) {
    examples.meets_as_many(rival, example, usual, usual.size)
      and examples.comes_nearer(rival, example, usual, at)
  }

  prove every field, column in schema.columns {
    usual[field].is_met_by(example[field])
      == has_usual(contest.example, contest.usual, column.field)
  }

  prove every field, column in schema.columns {
    usual[field].is_met_by(rival[field]) == has_usual(contest.rival, contest.usual, column.field)
  }
}
