fn headings_of(lines: [(F64, F64)]) -> List<Heading?> {
  lines.map(((frequency, slope)) => some(Heading { frequency, slope }))
}

test "courses cross up to exactly the width and the reach, before they meet and after" {
  headings = headings_of([(100.0, 0.0), (110.0, each(2.0, -2.0))])
  expect find_crossings(headings, width: 10.0, reach: 5.0) == [true, true]
  expect find_crossings(headings, width: 9.999, reach: 5.0) == [false, false]
  expect find_crossings(headings, width: 10.0, reach: 4.999) == [false, false]
}

test "parallel courses never cross, unless they're the same line" {
  slope = each(0.0, 3.0)
  expect find_crossings(headings_of([(100.0, slope), (100.001, slope)]), F64.infinity(), 4e18)
    == [false, false]
  expect find_crossings(headings_of([(100.0, slope), (100.0, slope)]), 0.0, 0.0) == [true, true]
}

test "a course may cross several at once, and a nearby one may cross none" {
  expect find_crossings(headings_of([(100.0, 0.0), (104.0, 1.0), (108.0, 0.0)]), 4.0, 4.0)
    == [true, true, true]
  expect find_crossings(headings_of([(100.0, 1.0), (101.0, 1.0), (102.0, 1.5)]), 2.0, 2.0)
    == [false, true, true]
}

type Hertz = Int where 0 <= it <= 20
type Slope = Int where -3 <= it <= 3

test "crossings agree with trying every pair" (
  lines: [(Hertz, Slope)?],
  width: Hertz,
  half_frames: Hertz,
) {
  expected = List.filled_by(lines.size, index => {
    (frequency, slope) = lines[index] else return false
    any at, line in lines {
      at != index
        and line is some((other, other_slope))
        and (other - frequency).abs() <= width
        and 2 * (other - frequency).abs() <= half_frames * (other_slope - slope).abs()
    }
  })

  headings = lines.map(line => line.map(((frequency, slope)) => Heading {
    frequency: F64(frequency),
    slope: F64(slope),
  }))

  expect find_crossings(headings, F64(width), F64(half_frames) / 2.0) == expected
}
