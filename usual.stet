// Examples that have the caller's usual values, as far as their regions allow.

part of tabletrace

// The region's input that's most like the usual values, which may be for any of the fields.
//
// First each field gets its usual value if it can. Then each number that couldn't gets the nearest
// value, or the lower of two. Last, the other fields are made as low as they can be. Each step goes
// through the fields in their declared order, and never changes one that's been settled.
pub fn Region.example_near(self, usual: Map<Text, Value>) -> Input fails Problem {
  @schema.decode(examples.example_near(@members, @schema.encode_usual(usual)))
}

fn Schema.encode_usual(self, usual: Map<Text, Value>) -> List<Usual> {
  for field, _ in usual { _ = @position(field) }
  @columns.map(column => column.encode_usual(usual))
}

fn Column.encode_usual(self, usual: Map<Text, Value>) -> Usual {
  value = usual.get(@field) else return :unset
  code = @encode(value)
  if @is_choice() { :choice(code) } else { :number(code) }
}
