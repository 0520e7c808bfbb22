fn sounding(frequencies: [F64]) -> List<End> { frequencies.map(frequency => End { frequency }) }

test "the closest pair goes first, even if another track is left out" {
  expect pair_closest(sounding([100.0, 110.0]), [108.0, 119.0], 10.0) == [1, none]
}

test "a jump of exactly the limit is allowed" {
  expect pair_closest(sounding([100.0]), [each(90.0, 110.0)], 10.0) == [0]
  expect pair_closest(sounding([100.0]), [each(89.999, 110.001)], 10.0) == [none]
}

test "a tie goes to the lower frequency" {
  expect pair_closest(sounding([100.0]), [105.0, 95.0], 10.0) == [none, 0]
  expect pair_closest(sounding([105.0, 95.0]), [100.0], 10.0) == [1]
}

test "a paused track can't take a peak from one that's sounding" {
  ends = [End { frequency: 104.0, is_paused: true }, End { frequency: 100.0 }]
  expect pair_closest(ends, [104.0], 10.0) == [1]
  expect pair_closest(ends, [104.0, 112.0], 10.0) == [1, 0]
}

test "thousands of tracks that all want the same peak are paired from the inside out" {
  ends = sounding(List.filled_by(3000, n => F64(n)))
  peaks = List.filled_by(3000, n => F64(3000 + n))
  expect pair_closest(ends, peaks, F64.infinity()) == List.filled_by(3000, n => some(2999 - n))
}

type Hertz = Int where 0 <= it <= 30

test "pairing agrees with trying every pair in order" (
  tracks: Map<Hertz, Bool>,
  heard: Set<Hertz>,
  max_jump: Hertz,
) {
  ends = tracks.map((hertz, is_paused) => End { frequency: F64(hertz), is_paused })
  peaks = heard.map(hertz => F64(hertz))

  var pairs = List<(Int, Int)>()
  for end in 0..ends.size {
    for peak in 0..peaks.size { pairs.push((end, peak)) }
  }

  pairs.sort_by(((end, peak)) => {
    (from, to) = (ends[end].frequency, peaks[peak])
    (ends[end].is_paused, (to - from).abs(), min(from, to))
  })

  var expected: List<Int?> = List.filled(peaks.size, none)
  for (end, peak) in pairs {
    is_near = (peaks[peak] - ends[end].frequency).abs() <= F64(max_jump)
    if is_near and expected[peak] is none and not expected.has(end) { expected[peak] = end }
  }

  expect pair_closest(ends, peaks, F64(max_jump)) == expected
}
