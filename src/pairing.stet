// Decides which track each peak continues, from their frequencies alone.
//
// The closest track and peak are paired first, then the closest of the rest, and so on. With all of
// them in order of frequency, the closest pair is always two neighbors. So only neighbors are
// compared, and the time is O(n log n) however far a track may jump.

// The last frequency of a track, and whether it was missing from the frame before.
pub data End { frequency: F64, is_paused: Bool = false }

// A track's end or a peak, by its index in its own list.
data Point { frequency: F64, is_peak: Bool, index: Int }

// An end and a peak with no unpaired point between them, by their places among the sorted points.
data Neighbors { distance: F64, lower: Int, upper: Int }

type Pairing { peak_of: List<Int?>, end_of: List<Int?> }

// Returns the index of the end that each peak continues. Paused tracks only get the peaks that the
// others leave, or a stray one could take turns with a real track at following its tone.
pub fn pair_closest(ends: [End], peaks: [F64], max_jump: F64) -> List<Int?> {
  claim result.size == peaks.size
  claim every peak, chosen in result {
    if chosen is some(end) {
      0 <= end < ends.size and (peaks[peak] - ends[end].frequency).abs() <= max_jump
    }
  }

  claim every peak in 0..result.size {
    every earlier in 0..peak { result[peak] is none or result[peak] != result[earlier] }
  }

  var pairing = Pairing {
    peak_of: List.filled(ends.size, none),
    end_of: List.filled(peaks.size, none),
  }

  pairing.add_pairs(ends, peaks, max_jump, is_paused: false)
  if ends.any(end => end.is_paused) { pairing.add_pairs(ends, peaks, max_jump, is_paused: true) }
  pairing.end_of
}

spec fn Pairing.is_sound(self, ends: [End], peaks: [F64], max_jump: F64) -> Bool {
  @peak_of.size == ends.size and @end_of.size == peaks.size and every peak, chosen in @end_of {
    if chosen is some(end) {
      0 <= end < ends.size
        and @peak_of[end] == peak
        and (peaks[peak] - ends[end].frequency).abs() <= max_jump
    }
  }
}

// Pairs the free peaks with the ends that are paused, or with those that aren't.
fn Pairing.add_pairs(edit self, ends: [End], peaks: [F64], max_jump: F64, is_paused: Bool) {
  proved require @is_sound(ends, peaks, max_jump)

  claim @is_sound(ends, peaks, max_jump)

  var line = Line(@free_points(ends, peaks, is_paused))
  while line.pop_closest() is some(neighbors) {
    (end, peak) = line.end_and_peak(neighbors)
    is_free = @peak_of[end] is none and @end_of[peak] is none
    if is_free and (peaks[peak] - ends[end].frequency).abs() <= max_jump {
      @peak_of[end] = peak
      @end_of[peak] = end
      line.remove(neighbors)
    }
  }
}

fn Pairing.free_points(self, ends: [End], peaks: [F64], is_paused: Bool) -> List<Point> {
  var points = List<Point>()
  for index, end in ends {
    if end.is_paused == is_paused {
      points.push(Point { frequency: end.frequency, is_peak: false, index })
    }
  }

  for index, frequency in peaks {
    if @end_of[index] is none { points.push(Point { frequency, is_peak: true, index }) }
  }

  points
}

// Points in order of frequency, as a linked list. A link to -1 or to `points.size` leads off its
// end.
type Line { points: List<Point>, below: List<Int>, above: List<Int>, queue: Heap<Neighbors> }

fn Line.new(take points: List<Point>) -> Line {
  points.sort_by(point => point.frequency)
  count = points.size
  var line = Line {
    points,
    below: List.filled_by(count, at => at - 1),
    above: List.filled_by(count, at => at + 1),
    queue: Heap(),
  }

  for upper in 1..count { line.offer(upper - 1, upper) }
  line
}

// One of the two may have been removed since they were queued.
fn Line.pop_closest(edit self) -> Neighbors? { @queue.pop(is_closer) }

fn Line.end_and_peak(self, neighbors: Neighbors) -> (Int, Int) {
  (lower, upper) = (@points[neighbors.lower], @points[neighbors.upper])
  if upper.is_peak { (lower.index, upper.index) } else { (upper.index, lower.index) }
}

// Unlinks a pair, which makes neighbors of the points on either side.
fn Line.remove(edit self, pair: Neighbors) {
  (lower, upper) = (@below[pair.lower], @above[pair.upper])
  if lower >= 0 { @above[lower] = upper }
  if upper < @points.size { @below[upper] = lower }
  if lower >= 0 and upper < @points.size { @offer(lower, upper) }
}

fn Line.offer(edit self, lower: Int, upper: Int) {
  if @points[lower].is_peak == @points[upper].is_peak { return }

  distance = @points[upper].frequency - @points[lower].frequency
  @queue.push(Neighbors { distance, lower, upper }, is_closer)
}

// A tie goes to the lower frequencies.
fn is_closer(a: Neighbors, b: Neighbors) -> Bool {
  a.distance < b.distance or (a.distance == b.distance and a.lower < b.lower)
}
