// Where frames lie on a signal.
//
// Frames are centered on multiples of the hop, and every one that touches the signal is kept, even
// if its center is outside it. So the first and last samples are overlapped like all the others.

pub data Framing { size: Size, hop: Size } where 1 <= hop <= size

// The number of frames that are centered before the first sample.
pub fn Framing.leading_frames(self) -> Size { (@size - @size / 2 - 1) / @hop }

pub fn Framing.center(self, frame: Int) -> Int { (frame - @leading_frames()) * @hop }

pub fn Framing.start(self, frame: Int) -> Int { @center(frame) - @size / 2 }

// The sample that lies at a position in a frame, which may be off either end of the signal.
pub spec fn Framing.sample_at(self, frame: Int, at: Int) -> Int {
  (frame - @leading_frames()) * @hop - @size / 2 + at
}

pub fn Framing.frame_count(self, length: Size) -> Int {
  if length == 0 { 0 } else { (length - 1 - @start(0)) / @hop + 1 }
}

// Returns the first position in a frame that lies on the signal, and the one after the last.
pub fn Framing.overlap(self, frame: Int, length: Size) -> (Int, Int) {
  (max(0, -@start(frame)), min(@size, length - @start(frame)))
}

// The other claims take the frames' places from these functions, so this pins them down.
pub proof fn frames_follow_the_signal(framing: Framing, length: Size, frame: Int) {
  // This reaches far beyond both ends of the longest signal.
  require (frame * framing.hop).abs() <= 1 << 60

  spec start = framing.start(frame)
  claim framing.center(frame) % framing.hop == 0
  claim framing.center(frame) - start == framing.size / 2
  claim framing.start(frame + 1) == start + framing.hop
  claim (0 <= frame < framing.frame_count(length))
    == (max(start, 0) < min(start + framing.size, length))
}
