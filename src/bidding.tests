fn steady(courses: [F64]) -> List<Bidder> { courses.map(course => Bidder { course, last: course }) }

const loose = Limits { max_stray: F64.infinity(), max_jump: F64.infinity() }

test "a track takes the peak nearest its course, and not its last peak" {
  expect pair_on_course([Bidder { course: 120.0, last: 100.0 }], [101.0, 118.0], loose) == [none, 0]
}

test "a stray or a jump of exactly the limit is allowed" {
  limits = each(Limits { ..loose, max_stray: 10.0 }, Limits { ..loose, max_jump: 10.0 })
  expect pair_on_course(steady([100.0]), [each(90.0, 110.0)], limits) == [0]
  expect pair_on_course(steady([100.0]), [89.999, 110.001], limits) == [none, none]
}

test "a track passes over nearer peaks that are too long a jump" {
  bidder = Bidder { course: 120.0, last: 100.0 }
  expect pair_on_course([bidder], [95.0, 105.0, 115.0, 120.0], Limits { ..loose, max_jump: 10.0 })
    == [none, 0, none, none]
}

test "a tie goes to the lower peak, the lower course and the first in the list" {
  expect pair_on_course(steady([100.0]), [95.0, 105.0], loose) == [0, none]
  expect pair_on_course(steady([105.0, 95.0]), [100.0], loose) == [1]
  expect pair_on_course(steady([95.0, 95.0]), [100.0], loose) == [0]
}

test "settled tracks choose first, even if they're paused" {
  bidders = [
    Bidder { course: 100.0, last: 100.0, is_paused: true },
    Bidder { course: 99.0, last: 99.0 },
    Bidder { course: 98.0, last: 98.0, is_settled: true, is_paused: true },
    Bidder { course: 97.0, last: 97.0, is_settled: true },
  ]
  expect pair_on_course(bidders, [100.0, 101.0, 102.0, 103.0], loose) == [3, 2, 1, 0]
}

test "thousands of tracks that all want the same peak are paired from the inside out" {
  bidders = steady(List.filled_by(3000, n => F64(n)))
  peaks = List.filled_by(3000, n => F64(3000 + n))
  expect pair_on_course(bidders, peaks, loose) == List.filled_by(3000, n => some(2999 - n))
}

type Hertz = Int where 0 <= it <= 30

test "bidding agrees with trying every pair in order" (
  tracks: [(Hertz, Hertz, Bool, Bool)],
  heard: Set<Hertz>,
  max_stray: Hertz,
  max_jump: Hertz,
) {
  bidders = tracks.map(((course, last, is_settled, is_paused)) => {
    Bidder { course: F64(course), last: F64(last), is_settled, is_paused }
  })

  peaks = heard.map(hertz => F64(hertz)).sorted()
  var pairs = List<(Int, Int)>()
  for index, bidder in bidders {
    for at, peak in peaks {
      if peak.is_near(bidder.course, F64(max_stray)) and peak.is_near(bidder.last, F64(max_jump)) {
        pairs.push((index, at))
      }
    }
  }

  pairs.sort_by(((index, at)) => {
    (bidder, peak) = (bidders[index], peaks[at])
    (not bidder.is_settled, bidder.is_paused, (peak - bidder.course).abs(), peak, bidder.course)
  })

  var expected: List<Int?> = List.filled(peaks.size, none)
  for (index, at) in pairs {
    if expected[at] is none and not expected.has(index) { expected[at] = index }
  }

  limits = Limits { max_stray: F64(max_stray), max_jump: F64(max_jump) }
  expect pair_on_course(bidders, peaks, limits) == expected
}
