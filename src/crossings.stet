// Finds the tracks whose courses are crossing in a frame. The time is O(n log n) however wide or
// long a crossing may be.

// Where a course lies in this frame, and the hertz that it gains each frame.
pub data Heading { frequency: F64, slope: F64 }

data Placed { heading: Heading, index: Int }

// Returns whether each course is within `width` hertz of another that it meets within `reach`
// frames, before or after this one. A track with no heading crosses nothing.
pub fn find_crossings(headings: [Heading?], width: F64, reach: F64) -> List<Bool> {
  var courses = List<Placed>()
  for index, known in headings {
    if known is some(heading) { courses.push(Placed { heading, index }) }
  }

  var is_crossing = List.filled(headings.size, false)
  if courses.size < 2 { return is_crossing }

  courses.sort_by(course => course.heading.frequency)
  for _upward_then_downward in 0..2 {
    for frames in [reach, -reach] { mark_crossings(courses, width, frames, edit is_crossing) }
    courses.reverse()
  }

  is_crossing
}

// Marks each course that meets one later in the list within `frames` and `width`. The list is in
// order of frequency, so only the first that it meets has to be checked against the width.
fn mark_crossings(courses: [Placed], width: F64, frames: F64, edit is_crossing: List<Bool>) {
  // These haven't met each other, so a course can't meet one without meeting those after it.
  var unmet = List<Placed>()
  for course in courses {
    while unmet.last() is some(other) {
      distance = (course.heading.frequency - other.heading.frequency).abs()
      if not (distance <= frames * (other.heading.slope - course.heading.slope)) { break }
      if distance <= width { is_crossing[other.index] = true }
      _ = unmet.pop()
    }

    unmet.push(course)
  }
}
