// Remembers which exceptions have hidden which rows, by leaving them no input to match.
//
// Many flows often bring the same exceptions to the same rows, as they do when a second table or
// version repeats the first one's. Going through all of a flow's exceptions for each of those rows
// would take time for the cube of the rows. What's remembered only says which ones to try first, so
// it can't make an answer wrong.
import ./patterns { Bounds, Pattern, all_fit, any_matches }
import ./regions { Region }

// Equal patterns have the same digest, and others seldom do.
type Digest = u64

// For each pattern that has been hidden, the exceptions that hid it.
pub type Hiders { exceptions: Map<Digest, List<Digest>> }

// Where each exception of one region is in its list. It's filled in when it's first needed.
pub type Index { positions: Map<Digest, Size> }

pub fn Hiders.new() -> Hiders { Hiders { exceptions: Map() } }

pub fn Index.new() -> Index { Index { positions: Map() } }

// Whether exceptions that hid the pattern before are among these, and hide it within these bounds.
pub fn Hiders.hide(
  self,
  pattern: Pattern,
  bounds: Bounds,
  exceptions: [Pattern],
  edit index: Index,
) -> Bool {
  proved require pattern.fits(bounds.sides.size) and all_fit(exceptions, bounds.sides.size)
  claim every input: List<Int> {
    if result and bounds.includes(input) and pattern.includes(input) {
      any_matches(exceptions, input)
    }
  }

  digests = @exceptions.get(digest_of(pattern)) else return false
  if digests.is_empty() { return false }
  if index.positions.is_empty() {
    for at, exception in exceptions { index.positions[digest_of(exception)] = at }
  }

  var suspects = List<Pattern>()
  for digest in digests {
    invariant every suspect in suspects { exceptions.has(suspect) }

    suspect = exceptions.get(index.positions.get(digest) else continue) else continue
    if covers(suspect, pattern, bounds) { return true }
    suspects.push(suspect)
  }

  suspects.size > 1 and Region.of(narrowed(bounds, pattern), suspects) is none
}

// Notes that the exceptions hide the pattern. If one does that alone, it's added to those that are
// known, since other flows may have the others. If not, all that could have a part replace them.
pub fn Hiders.note(edit self, pattern: Pattern, bounds: Bounds, exceptions: [Pattern]) {
  proved require pattern.fits(bounds.sides.size) and all_fit(exceptions, bounds.sides.size)

  // Many rows are only met once, so the work waits until one is hidden for the second time.
  digest = digest_of(pattern)
  edit digests = @exceptions.get(digest) else {
    @exceptions[digest] = []
    return
  }

  if exceptions.first_where(exception => covers(exception, pattern, bounds)) is some(exception) {
    digests.push_unique(digest_of(exception))
  } else {
    hidden = narrowed(bounds, pattern)
    digests = exceptions.filter(exception => not hidden.misses(exception)).map(digest_of)
  }
}

// Whether each of the exception's conditions follows from one of the pattern's, or from the bounds.
fn covers(exception: Pattern, pattern: Pattern, bounds: Bounds) -> Bool {
  proved require exception.fits(bounds.sides.size)
  claim every input: List<Int> {
    if result and bounds.includes(input) and pattern.includes(input) { exception.includes(input) }
  }

  exception.conditions.all(wider => {
    pattern.conditions.any(own => own.field == wider.field and own.values.is_within(wider.values))
      or bounds.implies(wider)
  })
}

fn narrowed(take bounds: Bounds, pattern: Pattern) -> Bounds {
  proved require pattern.fits(bounds.sides.size)

  bounds.narrow(pattern)
  bounds
}

// This only reads the start of a long set, which would otherwise be paid for in every flow.
fn digest_of(pattern: Pattern) -> Digest {
  var digest: Digest = 0
  for condition in pattern.conditions.value {
    digest = mixed(mixed(digest, condition.field), condition.values.spans.size)
    for span in condition.values.spans.first_items(16) {
      digest = mixed(mixed(digest, span.low), span.high)
    }
  }

  digest
}

fn mixed(digest: Digest, number: Int) -> Digest {
  product = (digest ^ u64.wrap(number)) *% 0x9e37_79b9_7f4a_7c15
  product ^ (product >> 32)
}
