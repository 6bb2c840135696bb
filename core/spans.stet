// Sets of integers, kept as ranges so that a set's cost doesn't depend on how many members it has.

// The numbers from low to high, including both.
pub data Span { low: Int, high: Int }

// The spans are in order, with a gap between each and the next. Copies of a set share them.
pub type Spans { pub readonly spans: Frozen<List<Span>> }

// This is empty if low is above high.
pub fn between(low: Int, high: Int) -> Spans {
  Spans { spans: Frozen.of(if low <= high { [Span { low, high }] } else { [] }) }
}

pub fn everything() -> Spans { between(Int.min_value(), Int.max_value()) }

// The spans may be in any order, and may overlap.
pub fn union_of(spans: [Span]) -> Spans {
  match spans {
    [] => Spans { spans: Frozen.of([]) }
    [span] => between(span.low, span.high)
    else => union_of(spans[..spans.size / 2]).union(union_of(spans[spans.size / 2..]))
  }
}

pub fn Spans.has(self, value: Int) -> Bool {
  @spans.get(@first_reaching(value)) is some(span) and span.low <= value
}

pub fn Spans.least(self) -> Int? { @spans.first()?.low }

// The least member that isn't below the floor.
pub fn Spans.least_from(self, floor: Int) -> Int? {
  span = try @spans.get(@first_reaching(floor))
  max(span.low, floor)
}

pub fn Spans.overlaps(self, other: Spans) -> Bool {
  if @spans.size <= other.spans.size {
    @spans.any(span => other.touches(span))
  } else {
    other.spans.any(span => @touches(span))
  }
}

pub fn Spans.is_within(self, other: Spans) -> Bool { @spans.all(span => other.covers(span)) }

pub fn Spans.intersection(self, other: Spans) -> Spans {
  var common = List<Span>(), i = 0, j = 0
  while i < @spans.size and j < other.spans.size {
    a = @spans[i]
    b = other.spans[j]
    span = Span { low: max(a.low, b.low), high: min(a.high, b.high) }
    if span.low <= span.high { common.push(span) }
    if a.high < b.high { i += 1 } else { j += 1 }
  }

  Spans { spans: Frozen.of(common) }
}

pub fn Spans.complement(self) -> Spans {
  var gaps = List<Span>(), low = Int.min_value()
  for span in @spans.value {
    if low < span.low { gaps.push(Span { low, high: span.low - 1 }) }
    if span.high == Int.max_value() { return Spans { spans: Frozen.of(gaps) } }
    low = span.high + 1
  }

  gaps.push(Span { low, high: Int.max_value() })
  Spans { spans: Frozen.of(gaps) }
}

pub fn Spans.without(self, other: Spans) -> Spans { @intersection(other.complement()) }

fn Spans.union(self, other: Spans) -> Spans { @complement().without(other).complement() }

// Whether the set has any number of the span.
fn Spans.touches(self, span: Span) -> Bool {
  @spans.get(@first_reaching(span.low)) is some(mine) and mine.low <= span.high
}

// Whether the set has every number of the span.
fn Spans.covers(self, span: Span) -> Bool {
  @spans.get(@first_reaching(span.high)) is some(mine) and mine.low <= span.low
}

// The position of the first span that doesn't end before the value.
fn Spans.first_reaching(self, value: Int) -> Int {
  @spans.partition_point(span => span.high < value)
}
