import ./models { noise, slow_line }

test "the course of one peak is level" {
  course = Course(Point { frame: 7.0, frequency: 440.0 }, 16)
  expect course.line.at(each(0.0, 7.0, 1e9)) == 440.0
}

test "a course settles when its memory is full, and then forgets its oldest peak" {
  var course = Course(Point { frame: 0.0, frequency: 100.0 }, 3)
  course.add(Point { frame: 1.0, frequency: 110.0 })
  expect not course.is_settled() and course.line.at(3.0) == 130.0
  course.add(Point { frame: 2.0, frequency: 108.0 })
  expect course.is_settled() and course.line.at(3.0) == 114.0
  course.add(Point { frame: 3.0, frequency: 106.0 })
  expect course.is_settled() and course.line.at(5.0) == 102.0
}

test "a steady frequency has an exactly level course" {
  var course = Course(Point { frame: 0.0, frequency: 0.1 }, each(2, 7, Int.max_value()))
  for frame in 1..30 {
    course.add(Point { frame: F64(frame), frequency: 0.1 })
    expect course.line.slope == 0.0 and course.line.at(1e9) == 0.1
  }
}

fn expect_least_squares(course: Course, points: [Point]) {
  latest = points.last_items(course.memory)
  (line, next_frame) = (slow_line(latest), points[points.size - 1].frame + 1.0)
  expect course.line.slope.is_near(line.slope, 1e-9)
  expect course.line.at(next_frame).is_near(line.at(next_frame), 1e-9)
}

type Memory = Int where 2 <= it <= 9

test "a course is the least-squares line of its latest peaks" (steps: [(u8, u8)], memory: Memory) {
  var points: List<Point> = [Point { frame: 0.0, frequency: 100.0 }]
  var course = Course(points[0], memory)
  for (gap, hertz) in steps {
    frame = points[points.size - 1].frame + 1.0 + F64(gap)
    points.push(Point { frame, frequency: F64(hertz) / 3.0 })
    course.add(points[points.size - 1])
    expect_least_squares(course, points)
  }
}

test "rounding doesn't build up along a long track" {
  var points = List<Point>()
  for n, wobble in noise(50_000, 1) {
    points.push(Point { frame: 1e6 + F64(n), frequency: 0.4 * F64(n) + wobble })
  }

  var course = Course(points[0], each(2, 16, 3000))
  for point in points[1..] { course.add(point) }
  expect_least_squares(course, points)
}
