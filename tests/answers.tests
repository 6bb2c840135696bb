// Reads the package's flows and changes, so that a test can compare them with the model.
import tabletrace { Course, Input, Journey, Region }
import ./model { is_in }

// For each input, the position of the region that has it, if one does. The inputs are in order.
// This expects no two regions to share one, and each region's tests and example to agree with its
// members.
pub fn owners_of(inputs: [Input], regions: [Region]) -> List<Int?> {
  var owners = List<Int?>.filled(inputs.size, none)
  for owner, region in regions {
    (within, exceptions) = (region.within(), region.exceptions())
    for at, input in inputs {
      is_member = region.has(input)
      expect is_member == is_in(within, exceptions, input)
      if not is_member { continue }
      expect owners[at] is none
      owners[at] = owner
    }

    expect owners.find(owner).map(first => inputs[first]) == region.example()
  }

  owners
}

// The journey that a course says the input takes.
pub fn journey_of(taken: Course?, input: Input) -> Journey? {
  course = try taken
  var fields = copy input
  for field, value in course.rewrites { fields[field] = value }
  Journey { path: course.path, outcome: course.outcome, fields }
}
