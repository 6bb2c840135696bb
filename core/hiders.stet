// Remembers which exceptions have hidden which rows, by leaving them no input to match.
//
// Many flows often bring the same exceptions to the same rows, as they do when a second table or
// version repeats the first one's. Going through all of a flow's exceptions for each of those rows
// would take time for the cube of the rows. What's remembered only says which ones to try first, so
// it can't make an answer wrong.
import ./patterns { Bounds, Pattern }
import ./regions { Region }

// Equal patterns have the same digest, and others seldom do.
type Digest = u64

pub type Hiders {
  // Every pattern that has been hidden.
  hidden: Set<Digest>,

  // For each one that has been hidden more than once, the exceptions that hid it.
  exceptions: Map<Digest, List<Digest>>,
}

// A region whose exceptions can be looked up. Their positions are none until they're first needed.
pub type IndexedRegion { pub readonly region: Region, positions: Map<Digest, Size>? }

pub fn Hiders.new() -> Hiders { Hiders { hidden: Set(), exceptions: Map() } }

pub fn IndexedRegion.new(take region: Region) -> IndexedRegion {
  IndexedRegion { region, positions: none }
}

// Whether the region has exceptions that hid the pattern before, and those hide it here too. If
// not, it may still be hidden in a new way.
pub fn Hiders.is_hidden(self, pattern: Pattern, edit indexed: IndexedRegion) -> Bool {
  proved require pattern.fits(indexed.region.bounds.sides.size)
  claim every input: List<Int> {
    if result and indexed.region.includes(input) { not pattern.includes(input) }
  }

  digests = @exceptions.get(digest_of(pattern)) else return false
  region = indexed.region
  if indexed.positions is none { indexed.positions = positions_of(region.exceptions) }
  positions = indexed.positions else never
  var suspects = List<Pattern>()
  for digest in digests {
    invariant every suspect in suspects { region.exceptions.has(suspect) }

    suspect = region.exceptions.get(positions.get(digest) else continue) else continue
    if covers(suspect, pattern, region.bounds) { return true }
    suspects.push(suspect)
  }

  suspects.size > 1 and Region.of(narrowed(region.bounds, pattern), suspects) is none
}

// Notes that the region's exceptions hide the pattern. If one does that alone, it's added to those
// that are known, since other flows may have the others. If not, all that could have a part replace
// them.
pub fn Hiders.note(edit self, pattern: Pattern, region: Region) {
  proved require pattern.fits(region.bounds.sides.size)

  // Many rows are only met once, so the work waits until one is hidden for the second time.
  digest = digest_of(pattern)
  is_first_time = @hidden.add(digest)
  if is_first_time { return }

  edit digests = @exceptions.get_or_insert(digest, [])
  if region.exceptions.first_where(exception => covers(exception, pattern, region.bounds))
      is some(exception) {
    digests.push_unique(digest_of(exception))
  } else {
    hidden = narrowed(region.bounds, pattern)
    digests = region.exceptions.filter(exception => not hidden.misses(exception)).map(digest_of)
  }
}

fn positions_of(exceptions: [Pattern]) -> Map<Digest, Size> {
  var positions = Map<Digest, Size>()
  for at, exception in exceptions { positions[digest_of(exception)] = at }
  positions
}

// Whether each of the exception's conditions follows from one of the pattern's, or from the bounds.
fn covers(exception: Pattern, pattern: Pattern, bounds: Bounds) -> Bool {
  proved require exception.fits(bounds.sides.size)
  claim every input: List<Int> {
    if result and bounds.includes(input) and pattern.includes(input) { exception.includes(input) }
  }

  exception.conditions.all(wider => {
    pattern.conditions.any(own => own.field == wider.field and own.values.is_within(wider.values))
      or bounds.implies(wider)
  })
}

fn narrowed(take bounds: Bounds, pattern: Pattern) -> Bounds {
  proved require pattern.fits(bounds.sides.size)

  bounds.narrow(pattern)
  bounds
}

// This only reads the start of a long set, which would otherwise be paid for in every flow.
fn digest_of(pattern: Pattern) -> Digest {
  var digest: Digest = 0
  for condition in pattern.conditions.value {
    digest = mixed(mixed(digest, condition.field), condition.values.spans.size)
    for span in condition.values.spans.first_items(16) {
      digest = mixed(mixed(digest, span.low), span.high)
    }
  }

  digest
}

fn mixed(digest: Digest, number: Int) -> Digest {
  product = (digest ^ u64.wrap(number)) *% 0x9e37_79b9_7f4a_7c15
  product ^ (product >> 32)
}
