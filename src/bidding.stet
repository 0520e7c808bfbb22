// Decides which followed track each peak continues, by how far it strays from their courses.
//
// A jump is measured from a track's last peak and a stray from its course, so the best pair needn't
// be neighbors, as pairing.stet assumes. Instead each track bids for its best free peak, and bids
// again if a better bid takes that one.
//
// This can't stand in for pairing.stet either, even with each course at its last peak. Of two
// tracks at the same frequency it always prefers the first, so some tracks would be linked
// differently.

// Where a track's course lies in this frame, and the frequency of its last peak.
pub data Bidder { course: F64, last: F64, is_settled: Bool = false, is_paused: Bool = false }

pub data Limits { max_stray: F64, max_jump: F64 }

fn Bidder.may_take(self, peak: F64, limits: Limits) -> Bool {
  (peak - @course).abs() <= limits.max_stray and (peak - @last).abs() <= limits.max_jump
}

// The groups choose in this order, from 0 to 3.
fn Bidder.group(self) -> Int {
  (if @is_settled { 0 } else { 2 }) + (if @is_paused { 1 } else { 0 })
}

// A track and a peak, by their indexes.
data Bid { stray: F64, peak: Int, course: F64, bidder: Int }

// A tie goes to the lower peak, and then to the lower course.
fn is_better(a: Bid, b: Bid) -> Bool {
  (a.stray, a.peak, a.course, a.bidder) < (b.stray, b.peak, b.course, b.bidder)
}

// Returns the index of the track that each peak continues. The peaks run from low to high.
pub fn pair_on_course(bidders: [Bidder], peaks: [F64], limits: Limits) -> List<Int?> {
  claim are_allowed(result, bidders, peaks, limits)
  claim every peak in 0..result.size {
    every earlier in 0..peak { result[peak] is none or result[peak] != result[earlier] }
  }

  var winners: List<Int?> = List.filled(peaks.size, none)
  var free = FreePeaks(peaks.size)
  for group in 0..4 {
    invariant every index: Int {
      winners.count(winner => winner == index)
        <= if 0 <= index < bidders.size and bidders[index].group() < group { 1 } else { 0 }
    }

    var bids = Heap<Bid>()
    for next, bidder in bidders {
      invariant every index: Int {
        bids.items().count(bid => bid.bidder == index)
          <= if 0 <= index < next and bidders[index].group() == group { 1 } else { 0 }
      }

      if bidder.group() == group and best_bid(bidder, next, peaks, edit free, limits) is some(bid) {
        bids.push(bid, is_better)
      }
    }

    while bids.pop(is_better) is some(bid) {
      invariant every other in bids.items() {
        is_allowed(other.bidder, other.peak, bidders, peaks, limits)
      }

      invariant every index: Int {
        winners.count(winner => winner == index)
            + bids.items().count(other => other.bidder == index)
          <= if 0 <= index < bidders.size and bidders[index].group() <= group { 1 } else { 0 }
      }

      if winners[bid.peak] is none {
        winners[bid.peak] = bid.bidder
        free.remove(bid.peak)
      } else if best_bid(bidders[bid.bidder], bid.bidder, peaks, edit free, limits) is some(next) {
        bids.push(next, is_better)
      }
    }
  }

  winners
}

pub spec fn are_allowed(winners: [Int?], bidders: [Bidder], peaks: [F64], limits: Limits) -> Bool {
  winners.size == peaks.size and every peak, winner in winners {
    if winner is some(index) { is_allowed(index, peak, bidders, peaks, limits) }
  }
}

spec fn is_allowed(index: Int, peak: Int, bidders: [Bidder], peaks: [F64], limits: Limits) -> Bool {
  0 <= index < bidders.size
    and 0 <= peak < peaks.size
    and bidders[index].may_take(peaks[peak], limits)
}

fn best_bid(
  bidder: Bidder,
  index: Int,
  peaks: [F64],
  edit free: FreePeaks,
  limits: Limits,
) -> Bid? {
  claim if result is some(bid) {
    bid.bidder == index and 0 <= bid.peak < peaks.size and bidder.may_take(peaks[bid.peak], limits)
  }

  // This only saves time, on courses that have run off during a gap. Doubling allows for rounding.
  reach = 2.0 * (limits.max_stray + limits.max_jump)
  if (bidder.course - bidder.last).abs() > reach { return none }

  // Of the places within a jump, this is the nearest to the course. Peaks get worse both ways.
  place = peaks.partition_point(peak => {
    if (peak - bidder.last).abs() <= limits.max_jump {
      peak < bidder.course
    } else {
      peak < bidder.last
    }
  })

  var best: Bid? = none
  for peak in free.either_side_of(place) {
    if 0 <= peak < peaks.size and bidder.may_take(peaks[peak], limits) {
      bid = Bid {
        stray: (peaks[peak] - bidder.course).abs(),
        peak,
        course: bidder.course,
        bidder: index,
      }

      if best is not some(other) or is_better(bid, other) { best = bid }
    }
  }

  best
}

// Finds the peaks that no track has taken. Place `n` lies just below peak `n`. A place links to
// itself if the next peak that way is free, and otherwise to a place beyond that peak.
type FreePeaks { down: List<Int>, up: List<Int> }

fn FreePeaks.new(count: Size) -> FreePeaks {
  places = List.filled_by(count + 1, place => place)
  FreePeaks { down: places, up: places }
}

fn FreePeaks.remove(edit self, peak: Int) {
  @down[peak + 1] = peak
  @up[peak] = peak + 1
}

// Returns the nearest free peak below a place and above it. One that's missing is out of range.
fn FreePeaks.either_side_of(edit self, place: Int) -> [Int; 2] {
  [end_of_links(edit @down, place) - 1, end_of_links(edit @up, place)]
}

// Shortens the links on the way, so that no run of taken peaks is walked twice.
fn end_of_links(edit links: List<Int>, start: Int) -> Int {
  var place = start
  while links[place] != place {
    links[place] = links[links[place]]
    place = links[place]
  }

  place
}
