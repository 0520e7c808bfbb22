// A track's course: the least-squares line through its latest clear peaks.
//
// Frames are evenly spaced, so they stand in for time. The line comes from running sums, so a long
// memory costs no more than a short one.

pub data Point { frame: F64, frequency: F64 }

// The slope is in hertz a frame.
pub data Line { through: Point, slope: F64 }

pub fn Line.at(self, frame: F64) -> F64 { @through.frequency + @slope * (frame - @through.frame) }

// The line fits the last `memory` of the points.
pub type Course {
  pub readonly memory: Int,
  pub readonly points: List<Point>,
  sums: Sums,
  pub readonly line: Line,
}
  claim identical(@sums, sums_of(@points, @memory)) and identical(@line, line_of(@points, @memory))

// The line that a course has once it's given these points. It depends on nothing else.
pub spec fn line_of(points: [Point], memory: Int) -> Line { sums_of(points, memory).line() }

spec fn sums_of(points: [Point], memory: Int) -> Sums {
  if points.size == 0 or memory < 1 { return Sums { origin: Point { frame: 0.0, frequency: 0.0 } } }
  sums_of(points[..points.size - 1], memory).with_last_of(points, memory)
}

pub fn Course.new(first: Point, memory: Int) -> Course {
  require memory >= 1

  claim result.memory == memory and identical(result.points, [first])

  sums = Sums([first])
  Course { memory, points: [first], sums, line: sums.line() }
}

// The point must be in a later frame than the others.
pub fn Course.add(edit self, point: Point) {
  claim @memory == old @memory and identical(@points, old @points + [point])

  @points.push(point)
  @sums = @sums.with_last_of(@points, @memory)
  @line = @sums.line()
}

pub fn Course.is_settled(self) -> Bool { @points.size >= @memory }

// Sums over some points, of their frames `x` and their frequencies `y`. Those are measured from one
// of the points, which keeps the sums small however long a track is.
data Sums {
  origin: Point,
  count: F64 = 0.0,
  x: F64 = 0.0,
  y: F64 = 0.0,
  xx: F64 = 0.0,
  xy: F64 = 0.0,
}

fn Sums.new(points: [Point]) -> Sums {
  require points.size >= 1

  var sums = Sums { origin: points[points.size - 1] }
  for point in points { sums.add(point, weight: 1.0) }
  sums
}

// Takes in the last of the points, and forgets the one that it pushes out of the memory.
fn Sums.with_last_of(self, points: [Point], memory: Int) -> Sums {
  require points.size >= 1, memory >= 1

  // Starting afresh whenever the origin would be forgotten keeps rounding from building up.
  last = points.size - 1
  if last % memory == 0 { return Sums(points.last_items(memory)) }

  var sums = self
  sums.add(points[last], weight: 1.0)
  if last >= memory { sums.add(points[last - memory], weight: -1.0) }
  sums
}

fn Sums.add(edit self, point: Point, weight: F64) {
  (x, y) = (point.frame - @origin.frame, point.frequency - @origin.frequency)
  @count += weight
  @x += weight * x
  @y += weight * y
  @xx += weight * x * x
  @xy += weight * x * y
}

fn Sums.line(self) -> Line {
  if @count == 1.0 { return Line { through: @origin, slope: 0.0 } }

  Line {
    through: Point {
      frame: @origin.frame + @x / @count,
      frequency: @origin.frequency + @y / @count,
    },
    slope: (@count * @xy - @x * @y) / (@count * @xx - @x * @x),
  }
}
