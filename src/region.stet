// Rectangles of time and frequency.

// From `start` to `end` seconds and from `low` to `high` hertz, including the edges. A side that's
// left out is open.
pub data Region {
  start: F64 = -F64.infinity(),
  end: F64 = F64.infinity(),
  low: F64 = -F64.infinity(),
  high: F64 = F64.infinity(),
}

// This is false if two sides are swapped, or one is NaN.
pub fn Region.is_valid(self) -> Bool { @start <= @end and @low <= @high }

pub fn Region.has(self, time: F64, frequency: F64) -> Bool {
  @start <= time <= @end and @low <= frequency <= @high
}

pub fn Region.touches(self, other: Region) -> Bool {
  // Two regions touch exactly if they share a point.
  claim every time: F64 {
    every frequency: F64 {
      if @has(time, frequency) and other.has(time, frequency) { result }
    }
  }

  spec start = max(@start, other.start)
  spec low = max(@low, other.low)
  claim if result and @is_valid() and other.is_valid() {
    @has(start, low) and other.has(start, low)
  }

  @start <= other.end and other.start <= @end and @low <= other.high and other.low <= @high
}
