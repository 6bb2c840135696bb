// A set of the caller's inputs, and all that can be asked of one: whether it has an input, an
// example, and the tests that select it.

part of tabletrace

// A set of inputs, as they were before any table rewrote them. It's never empty.
pub type Region {
  schema: Frozen<Schema>,
  members: regions.Region,

  // The values that its tests may name. A change's schema has the values of two versions, and a
  // trace of one would refuse a choice that only the other has.
  nameable: Frozen<Bounds>,
}
  claim @members.bounds.sides.size == @schema.columns.size
  claim every codes: List<Int> {
    if @members.includes(codes) { @schema.can_decode(codes) and @nameable.includes(codes) }
  }

  claim @schema.encloses(@nameable.value)

pub spec fn Region.declared_fields(self) -> [Field] { @schema.declared }

pub spec fn Region.includes(self, input: SpecInput) -> Bool {
  is_input(@declared_fields(), input) and @members.includes(@schema.codes_of(input))
}

pub fn Region.has(self, input: Input) -> Bool fails Problem {
  claim succeeds == is_input(@declared_fields(), SpecMap.of(input))
  claim if succeeds { result == @includes(SpecMap.of(input)) }

  @members.has(@schema.encode(input))
}

// The region's least input, comparing fields and choices in the order that they were declared.
pub fn Region.example(self) -> Input {
  claim @includes(SpecMap.of(result))

  @schema.decode(@members.example)
}

// The region's input that's most like the usual values, which may be for any of the fields.
//
// First each field gets its usual value if it can. Then each number that couldn't gets the nearest
// value, or the lower of two. Last, the other fields are made as low as they can be. Each step goes
// through the fields in their declared order, and never changes one that's been settled.
pub fn Region.example_near(self, usual: Map<Text, Value>) -> Input fails Problem {
  spec fields = @declared_fields()
  claim succeeds == are_valid_usual_values(fields, usual)
  claim if succeeds { @includes(SpecMap.of(result)) }
  claim if succeeds and usual.is_empty() { result == @example() }
  claim terminates
  claim never panics

  // If the region has an input with all the usual values, the example has them all.
  claim every rival: SpecInput {
    if succeeds and @includes(rival) and has_all_usual(rival, usual) {
      has_all_usual(SpecMap.of(result), usual)
    }
  }

  // None of the region's inputs is more like the usual values.
  claim every rival: SpecInput, at: Int {
    if succeeds and @includes(rival) {
      contest = Contest { fields, usual, example: SpecMap.of(result), rival }
      not contest.rival_gains(at) and not contest.rival_is_nearer(at)
    }
  } by {
    contests_agree(@schema.value, Contest { fields, usual, example: SpecMap.of(result), rival }, at)
  }

  @schema.decode(examples.example_near(@members, @schema.encode_usual(usual)))
}

spec fn Column.usual_code(self, usual: Map<Text, Value>) -> Usual {
  value = usual.get(@field) else return :unset
  if value is :name(_) { :choice(@code_of(value)) } else { :number(@code_of(value)) }
}

fn Schema.encode_usual(self, usual: Map<Text, Value>) -> List<Usual> {
  claim succeeds == are_valid_usual_values(@declared, usual)
  claim if succeeds { result == @columns.map(column => column.usual_code(usual)) }

  for field, _ in usual { _ = @position(field) }
  @columns.map(column => column.encode_usual(usual))
}

fn Column.encode_usual(self, usual: Map<Text, Value>) -> Usual {
  claim succeeds == if usual.get(@field) is some(value) { @declared.includes(value) }
  claim if succeeds { result == @usual_code(usual) }

  value = usual.get(@field) else return :unset
  code = @encode(value)
  if @is_choice() { :choice(code) } else { :number(code) }
}

// These fields have the region's names and no other values, and have every value that it may name.
pub spec fn Region.suits(self, fields: [Field]) -> Bool {
  opaque
  widens(@schema.declared, fields) and every at, column in @schema.columns {
    every field in fields {
      if field.name == column.field { column.has_all(field.values, @nameable.sides[at]) }
    }
  }
}

spec fn Region.is_in_bounds(self, codes: [Int]) -> Bool {
  @members.bounds.includes(codes) and @nameable.includes(codes)
}

// The tests that all of the region's inputs pass. A field that has no test may have any value.
// Tracing with these and the region's exceptions follows just this region.
pub fn Region.within(self) -> List<Test> {
  claim terminates
  claim never panics
  claim are_valid_tests(@declared_fields(), result) and @can_name_all(result)
  claim every input: SpecInput {
    if is_input(@declared_fields(), input) {
      passes_all(result, input) == @is_in_bounds(@schema.codes_of(input))
    }
  }

  var tests = List<Test>()
  for field, column in @schema.columns {
    invariant every input: SpecInput {
      if is_input(@declared_fields(), input) {
        passes_all(tests, input) == every done in 0..field {
          @members.bounds.sides[done].includes(@schema.codes_of(input)[done])
            and @nameable.sides[done].includes(@schema.codes_of(input)[done])
        }
      }
    }

    side = @members.bounds.sides[field]
    nameable = @nameable.sides[field]
    if not column.domain.is_within(nameable) {
      // A negated test would pass the values that it can't name.
      tests.push(Test {
        field: column.field,
        values: column.values_of(nameable.intersection(side)),
      })
    } else if not column.domain.is_within(side) {
      tests.push(@test_for(field, side))
    }
  }

  tests
}

// An input that passes all the tests of one of these lists isn't in the region.
pub fn Region.exceptions(self) -> List<List<Test>> {
  // Together with `within`, these select exactly the region, and a trace accepts them.
  claim is_valid_selection(@declared_fields(), @within(), result)
  claim every input: SpecInput {
    if is_input(@declared_fields(), input) {
      is_selected(@within(), result, input) == @includes(input)
    }
  }

  // So does a trace on any fields that the region suits, as a change's does those of each version
  // that allows its inputs.
  claim every fields: List<Field> {
    if @suits(fields) { is_valid_selection(fields, @within(), result) }
  }

  claim every fields: List<Field>, input: SpecInput {
    if @suits(fields) and is_input(fields, input) {
      is_selected(@within(), result, input) == @includes(input)
    }
  } by {
    input_stays_valid(@declared_fields(), fields, input)
  }

  @members.exceptions.map(exception => @tests_for(exception))
}

// Leaves out the tests that every input within the region's bounds passes.
fn Region.tests_for(self, exception: Pattern) -> List<Test> {
  proved require exception.fits(@schema.columns.size)
  claim are_valid_tests(@declared_fields(), result) and @can_name_all(result)
  claim every input: SpecInput {
    if is_input(@declared_fields(), input) and @is_in_bounds(@schema.codes_of(input)) {
      passes_all(result, input) == exception.includes(@schema.codes_of(input))
    }
  }

  var tests = List<Test>()
  for condition in exception.conditions.value {
    if @members.bounds.implies(condition) { continue }
    tests.push(@test_for(condition.field, condition.values))
  }

  tests
}

fn Region.test_for(self, field: Size, passing: Spans) -> Test {
  proved require field < @schema.columns.size
  claim result.field == @schema.declared[field].name
  claim result.values.suit(@schema.declared[field].values) and @can_name(result)
  claim every input: SpecInput {
    if is_input(@schema.declared, input)
        and @nameable.sides[field].includes(@schema.codes_of(input)[field]) {
      passes(result, input) == passing.includes(@schema.codes_of(input)[field])
    }
  }

  @schema.columns[field].test_for(passing, @nameable.sides[field])
}

// Lists the nameable values that pass or those that don't, whichever is shorter.
fn Column.test_for(self, passing: Spans, nameable: Spans) -> Test {
  proved require every code: Int {
    if nameable.includes(code) { @domain.includes(code) }
  }

  claim result.field == @field and result.values.suit(@declared)
  claim @lists_only(result.values, nameable)
  claim every value: Value {
    if @declared.includes(value) and nameable.includes(@code_of(value)) {
      result.accepts(value) == passing.includes(@code_of(value))
    }
  }

  listed = nameable.intersection(passing)
  others = nameable.without(passing)
  is_negated = @item_count(others) < @item_count(listed)
  Test { field: @field, values: @values_of(if is_negated { others } else { listed }), is_negated }
}

fn Column.values_of(self, codes: Spans) -> Values {
  proved require every code: Int {
    if codes.includes(code) { @domain.includes(code) }
  }

  claim result.suit(@declared)
  claim every value: Value {
    if @declared.includes(value) { result.includes(value) == codes.includes(@code_of(value)) }
  }

  if not @is_choice() { return :numbers(codes.spans.value) }
  var names = List<Text>()
  for at, span in codes.spans.value {
    invariant every name: Text {
      names.has(name)
        == (@names.positions.get(name) is some(code)
          and spans.any_includes(codes.spans[..at], code))
    }

    prove codes.includes(span.low) and codes.includes(span.high)
    names.extend(@names.list[span.low..span.high + 1])
  }

  :names(names)
}

// How many ranges or names it would take to list these codes.
fn Column.item_count(self, codes: Spans) -> i128 {
  if not @is_choice() { return codes.spans.size }
  codes.spans.sum(span => i128(span.high) - span.low + 1)
}

// The inputs that a starting set's tests select, or none if there aren't any.
fn Schema.region(self, within: [Test], exceptions: [List<Test>]) -> regions.Region? {
  claim succeeds == is_valid_selection(@declared, within, exceptions)
  claim every input: SpecInput {
    if succeeds and is_input(@declared, input) {
      (result is some(region) and region.includes(@codes_of(input)))
        == is_selected(within, exceptions, input)
    }
  }

  claim every codes: List<Int> {
    if succeeds and result is some(region) and region.includes(codes) { @can_decode(codes) }
  }

  var bounds = @everything()
  bounds.narrow(@pattern(within))
  regions.Region.of(bounds, exceptions.map(tests => @pattern(tests)))
}
