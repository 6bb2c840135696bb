// Sets of integers, kept as ranges so that a set's cost doesn't depend on how many members it has.

// The numbers from low to high, including both.
pub data Span { low: Int, high: Int }

// Copies of a set share its spans.
pub type Spans { pub readonly spans: Frozen<List<Span>> }
  claim are_in_order(@spans.value)

// No span is empty, and there's a gap between each and the next.
spec fn are_in_order(spans: [Span]) -> Bool {
  (every span in spans { span.low <= span.high }) and every j in 0..spans.size {
    every i in 0..j { spans[i].high + 1 < spans[j].low }
  }
}

pub spec fn any_includes(spans: [Span], value: Int) -> Bool {
  any span in spans { span.low <= value <= span.high }
}

pub spec fn Spans.includes(self, value: Int) -> Bool {
  opaque
  any_includes(@spans.value, value)
}

// A loop that keeps removing members has to end, since this falls.
pub spec fn Spans.member_count(self) -> Int {
  opaque

  claim 0 <= result <= 1 << 64

  range_list(Int.min_value(), Int.max_value() + 1).count(n => @includes(n))
}

pub proof fn has_a_member(set: Spans, member: Int) {
  require set.includes(member)
  claim set.member_count() >= 1

  prove range_list(Int.min_value(), Int.max_value() + 1)[member - Int.min_value()] == member
}

proof fn has_fewer_members(smaller: Spans, larger: Spans, missing: Int) {
  require every n: Int {
    if smaller.includes(n) { larger.includes(n) }
  }

  require larger.includes(missing) and not smaller.includes(missing)
  claim smaller.member_count() < larger.member_count()

  counts_fewer(
    range_list(Int.min_value(), Int.max_value() + 1),
    smaller,
    larger,
    missing - Int.min_value(),
  )
}

proof fn counts_fewer(numbers: [Int], smaller: Spans, larger: Spans, at: Int) {
  require every n in numbers {
    if smaller.includes(n) { larger.includes(n) }
  }

  claim numbers.count(n => smaller.includes(n))
      + Int(numbers.get(at) is some(n) and larger.includes(n) and not smaller.includes(n))
    <= numbers.count(n => larger.includes(n))
}

// This is empty if low is above high.
pub fn between(low: Int, high: Int) -> Spans {
  claim every n: Int { result.includes(n) == (low <= n <= high) }

  Spans { spans: Frozen.of(if low <= high { [Span { low, high }] } else { [] }) }
}

pub fn everything() -> Spans {
  claim every n: Int { result.includes(n) }

  between(Int.min_value(), Int.max_value())
}

// The spans may be in any order, and may overlap.
pub fn union_of(spans: [Span]) -> Spans {
  claim every n: Int { result.includes(n) == any_includes(spans, n) }
  claim terminates

  var sorted = spans.filter(span => span.low <= span.high)
  sorted.sort_by_int(span => span.low)
  var joined = List<Span>()
  for at, span in sorted {
    invariant every done in joined {
      every later in sorted[at..] { done.low <= later.low }
    }

    invariant every n: Int { any_includes(joined, n) == any_includes(sorted[..at], n) }

    if joined.last() is some(last) and (span.low <= last.high or span.low - 1 == last.high) {
      joined[joined.size - 1].high = max(last.high, span.high)
    } else {
      joined.push(span)
    }
  }

  Spans { spans: Frozen.of(joined) }
}

pub fn Spans.has(self, value: Int) -> Bool {
  claim result == @includes(value)

  @spans.get(@first_reaching(value)) is some(span) and span.low <= value
}

pub fn Spans.least(self) -> Int? {
  claim if result is some(least) { @includes(least) }
  claim every n: Int {
    if @includes(n) { result is some(least) and least <= n }
  }

  @spans.first()?.low
}

// The least member that isn't below the floor.
pub fn Spans.least_from(self, floor: Int) -> Int? {
  claim if result is some(least) { @includes(least) and least >= floor }

  span = try @spans.get(@first_reaching(floor))
  max(span.low, floor)
}

pub fn Spans.overlaps(self, other: Spans) -> Bool {
  claim every n: Int {
    if @includes(n) and other.includes(n) { result }
  }

  if @spans.size <= other.spans.size {
    @spans.any(span => other.touches(span))
  } else {
    other.spans.any(span => @touches(span))
  }
}

pub fn Spans.is_within(self, other: Spans) -> Bool {
  claim every n: Int {
    if result and @includes(n) { other.includes(n) }
  }

  // This passes over all the spans that one of the other's covers, so a short list is quick to
  // compare with a long one.
  var at = 0
  while @spans.get(at) is some(mine) {
    // The spans that have been passed over are all covered.
    invariant every n: Int {
      if any_includes(@spans[..at], n) { other.includes(n) }
    }

    cover = other.spans.get(other.first_reaching(mine.high)) else return false
    if cover.low > mine.low { return false }
    at += 1 + @spans[at + 1..].partition_point(span => span.high <= cover.high)
  }

  true
}

pub fn Spans.intersection(self, other: Spans) -> Spans {
  claim every n: Int { result.includes(n) == (@includes(n) and other.includes(n)) }

  var common = List<Span>(), i = 0, j = 0
  while i < @spans.size and j < other.spans.size {
    // What's been found is in order, and ends before anything that's still to be found.
    invariant are_in_order(common)
    invariant every span in common {
      if i < @spans.size and j < other.spans.size {
        span.high + 1 < max(@spans[i].low, other.spans[j].low)
      }
    }

    // All of it is in both sets, and nothing has been missed in the spans that have been passed.
    invariant every n: Int {
      if any_includes(common, n) { @includes(n) and other.includes(n) }
    }

    invariant every p in 0..@spans.size {
      every q in 0..other.spans.size {
        every n: Int {
          if (p < i or q < j)
              and @spans[p].low <= n <= @spans[p].high
              and other.spans[q].low <= n <= other.spans[q].high {
            any_includes(common, n)
          }
        }
      }
    }

    a = @spans[i]
    b = other.spans[j]
    span = Span { low: max(a.low, b.low), high: min(a.high, b.high) }
    if span.low <= span.high { common.push(span) }
    if a.high < b.high { i += 1 } else { j += 1 }
  }

  Spans { spans: Frozen.of(common) }
}

pub fn Spans.complement(self) -> Spans {
  claim every n: Int { result.includes(n) == not @includes(n) }

  var gaps = List<Span>(), low = Int.min_value()
  for at, span in @spans.value {
    invariant low == if at == 0 { Int.min_value() } else { @spans[at - 1].high + 1 }
    invariant every n: Int { any_includes(gaps, n) == (n < low and not @includes(n)) }

    if low < span.low { gaps.push(Span { low, high: span.low - 1 }) }
    if span.high == Int.max_value() { return Spans { spans: Frozen.of(gaps) } }
    low = span.high + 1
  }

  gaps.push(Span { low, high: Int.max_value() })
  Spans { spans: Frozen.of(gaps) }
}

pub fn Spans.without(self, other: Spans) -> Spans {
  claim every n: Int {
    result.includes(n) == (@includes(n) and not other.includes(n))
  }

  claim every n: Int {
    if @includes(n) and other.includes(n) { result.member_count() < @member_count() }
  } by {
    has_fewer_members(result, self, n)
  }

  @intersection(other.complement())
}

// Whether the set has any number of the span.
fn Spans.touches(self, span: Span) -> Bool {
  claim every n: Int {
    if span.low <= n <= span.high and @includes(n) { result }
  }

  @spans.get(@first_reaching(span.low)) is some(mine) and mine.low <= span.high
}

// The position of the first span that doesn't end before the value.
fn Spans.first_reaching(self, value: Int) -> Int {
  claim 0 <= result <= @spans.size
  claim every at, span in @spans.value { (span.high < value) == (at < result) }

  @spans.partition_point(span => span.high < value)
}
