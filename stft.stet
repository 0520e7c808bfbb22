// An invertible short-time Fourier transform, with masks and tracks of spectral peaks.
//
// Sizes and hops are in samples, times in seconds from the first sample, and frequencies in hertz.

pub module

part clear_parts, extent_laws, following, linking, masks, peak_laws, peaks, tracks

import math
import ./src/complex
import ./src/framing { Framing }
import ./src/level { resting_level }
import ./src/real_fft { RealFft }
import ./src/refiner { Refined, Refiner, has_one_peak }
import ./src/window as windows {
  Reach, all_have_weight, first_faint_offset, inverse_weights_of, promised_edit_weight,
  promised_weight, weights_of,
}

pub type Complex = complex.Complex
pub type Window = windows.Window

pub type PlanError =
  | bad_sample_rate
  | bad_size
  | bad_hop
  | wrong_weight_count
  | bad_weight(Int)
  | not_a_taper
  | unrecoverable(Int)

PlanError is Shown {
  fn text(self) -> Text {
    match self {
      :bad_sample_rate => "the sample rate must be finite and above 0"
      :bad_size => "the frame size must be at least 1"
      :bad_hop => "the hop must be at least 1"
      :wrong_weight_count => "a custom window needs one weight for each sample of a frame"
      :bad_weight(at) => "the window's weight {at} isn't finite"
      :not_a_taper => "the window's weights add up to nearly 0, or less"
      :unrecoverable(at) =>
        "sample {at} from the start of each frame would be lost, so use a shorter hop"
    }
  }
}

// A window and a hop that lose no sample. One plan serves any number of signals.
pub type Plan {
  pub readonly sample_rate: F64,
  framing: Framing,
  weights: List<F64>,
  weight_sum: F64,
  reach: Reach,
  inverse_weights: List<F64>,
  fft: RealFft,
  refiner: Refiner,
  measures_tones: Bool,
  allows_edits: Bool,
}
  claim @sample_rate.is_finite() and @sample_rate > 0.0
  claim @weights.size == @framing.size and @inverse_weights.size == @framing.size
  claim @fft.size == @framing.size
  claim all_have_weight(@weights, @framing.hop, promised_weight)
  claim @allows_edits == all_have_weight(@weights, @framing.hop, promised_edit_weight)

// Plans frames of `size` samples that start `hop` samples apart. A larger size tells closer
// frequencies apart, and blurs time more. A quarter of the size is a good hop.
pub fn Plan.new(sample_rate: F64, size: Int, hop: Int, window: Window = :hann) -> Plan
    fails PlanError {
  claim succeeds == (sample_rate.is_finite() and sample_rate > 0.0 and suits(window, size, hop))
  claim if succeeds {
    result.sample_rate == sample_rate and result.is_for(size, hop, window)
  }

  claim if succeeds and window is not :custom(_) { result.measures_tones }

  if not (sample_rate.is_finite() and sample_rate > 0.0) { fail :bad_sample_rate }
  if size < 1 { fail :bad_size }
  if hop < 1 { fail :bad_hop }
  if hop > size { fail :unrecoverable(size) }
  if window is :custom(given) {
    if given.size != size { fail :wrong_weight_count }
    if given.find_where(weight => not weight.is_finite()) is some(at) { fail :bad_weight(at) }
  }

  weights = weights_of(window, size)
  if first_faint_offset(weights, hop, windows.min_weight) is some(offset) {
    fail :unrecoverable(offset)
  }

  // A tone's strength is measured against this sum.
  weight_sum = math.sum(weights)
  if weight_sum < windows.min_weight { fail :not_a_taper }

  // A named window only fails to calibrate in a frame that's too small to have peaks.
  refiner = Refiner(weights)
  measures_tones = window is not :custom(_) or (refiner.is_calibrated and has_one_peak(weights))

  inverse_weights = inverse_weights_of(weights, hop)
  Plan {
    sample_rate,
    framing: Framing { size, hop },
    weights,
    weight_sum,
    reach: Reach(weights),
    inverse_weights,
    fft: RealFft(size),
    refiner,
    measures_tones,
    allows_edits: first_faint_offset(weights, hop, windows.min_edit_weight) is none,
  }
}

// The window loses no sample at this hop, and a tone's strength can be measured against it.
pub spec fn suits(window: Window, size: Int, hop: Int) -> Bool {
  if not (1 <= hop <= size) { return false }
  if window is :custom(given) {
    if given.size != size or given.any(weight => not weight.is_finite()) { return false }
  }

  weights = weights_of(window, size)
  not (math.sum(weights) < promised_weight) and all_have_weight(weights, hop, promised_weight)
}

// Every part of the plan comes from these choices.
pub spec fn Plan.is_for(self, size: Int, hop: Int, window: Window) -> Bool {
  @framing.size == size
    and @framing.hop == hop
    and identical(@weights, weights_of(window, size))
    and identical(@weight_sum, math.sum(@weights))
    and @reach == Reach(@weights)
    and identical(@inverse_weights, inverse_weights_of(@weights, hop))
    and identical(@fft, RealFft(size))
    and identical(@refiner, Refiner(@weights))
    and @measures_tones
      == (window is not :custom(_) or (@refiner.is_calibrated and has_one_peak(@weights)))
}

// Samples beyond this are refused. It leaves room for the sums in a transform of any size.
pub const max_sample = 1e250

// One such sample would spoil every frame that it's in.
pub data BadSample { index: Int }

BadSample is Shown {
  fn text(self) -> Text {
    "sample {@index} isn't a number from -{max_sample} to {max_sample}"
  }
}

// A signal's transform. `frames[frame][bin]` is the unscaled Fourier coefficient of that tapered
// frame, with its phase measured from the frame's start. Bins run from 0 Hz to half the sample
// rate.
pub type Spectrogram {
  plan: Plan,
  pub readonly signal_length: Size,
  pub readonly frames: List<List<Complex>>,
  tops: List<List<Bool>>,  // Whether each bin stood above its neighbors before any edit.
  originals: Map<Int, List<Complex>>,  // What each edited frame held before its first edit.
}
  claim @frames.size == @plan.framing.frame_count(@signal_length)
  claim every bins in @frames { bins.size == @plan.bin_count() }
  claim @signal_length <= 1 << 48  // No list holds more, and a float holds any position exactly.
  claim @tops.size == @frames.size
  claim every _, bins in @originals { bins.size == @plan.bin_count() }

// Transforms a signal of any length. Frames that hang over its ends see the level that it rests at
// near that end. Silence would turn an offset into a step, which reaches every bin.
pub fn Plan.analyze(self, signal: [F64]) -> Spectrogram fails BadSample {
  claim succeeds == signal.all(sample => sample.abs() <= max_sample)
  claim if succeeds { result.is_analysis_of(signal, self) }

  if signal.find_where(sample => not (sample.abs() <= max_sample)) is some(index) {
    fail BadSample { index }
  }

  levels = @end_levels(signal)
  var frames = List<List<Complex>>(), tops = List<List<Bool>>()
  var tapered = List.filled(@framing.size, 0.0), scratch = @fft.scratch()
  for frame in 0..@framing.frame_count(signal.size) {
    invariant frames.size == frame and tapered.size == @framing.size

    @taper(signal, levels, frame, edit tapered)
    var bins = List.filled(@bin_count(), Complex {})
    spec before = scratch
    @fft.forward(tapered, edit bins, edit scratch)
    prove identical(bins, @fft.bins_of(tapered, before))  // `transforms` needs this witness.
    tops.push(find_tops(bins))
    frames.push(bins)
  }

  Spectrogram { plan: self, signal_length: signal.size, frames, tops, originals: Map() }
}

// What frames see before a signal's first sample, and after its last.
data EndLevels { before: F64, after: F64 }

fn Plan.end_levels(self, signal: [F64]) -> EndLevels {
  EndLevels {
    before: resting_level(signal.first_items(@framing.size)),
    after: resting_level(signal.last_items(@framing.size)),
  }
}

fn Plan.taper(self, signal: [F64], levels: EndLevels, frame: Int, edit tapered: List<F64>) {
  proved require tapered.size == @framing.size

  claim identical(tapered, @tapered_frame(signal, levels, frame))

  start = @framing.start(frame)
  (first, end) = @framing.overlap(frame, signal.size)
  for at in 0..first { tapered[at] = levels.before * @weights[at] }
  for at in first..end { tapered[at] = signal[start + at] * @weights[at] }
  for at in end..@framing.size { tapered[at] = levels.after * @weights[at] }
}

spec fn Plan.tapered_frame(self, signal: [F64], levels: EndLevels, frame: Int) -> [F64] {
  range_list(0, @weights.size).map(at => {
    sample = @framing.sample_at(frame, at)
    level = if sample < 0 { levels.before } else { levels.after }
    (signal.get(sample) else level) * @weights[at]
  })
}

// What `analyze` passes to the Fourier transform for a frame.
internal spec fn Plan.input_of(self, signal: [F64], frame: Int) -> [F64] {
  @tapered_frame(signal, @end_levels(signal), frame)
}

// Each frame is the transform of the samples around its center, times the plan's window.
pub spec fn Spectrogram.is_analysis_of(self, signal: [F64], plan: Plan) -> Bool {
  identical(@plan, plan)
    and @signal_length == signal.size
    and every frame, bins in @frames { plan.fft.transforms(plan.input_of(signal, frame), bins) }
    and every frame, bins in @frames { are_tops_of(@tops[frame], bins) }
    and @is_unedited()
}

pub spec fn Spectrogram.is_unedited(self) -> Bool {
  every frame, bins in @frames { identical(@unedited_bins(frame), bins) }
}

pub fn Plan.bin_count(self) -> Size { @framing.size / 2 + 1 }

// The time at a frame's center. The first and last few frames are centered outside the signal.
pub fn Spectrogram.time(self, frame: Int) -> F64 {
  F64(@plan.framing.center(frame)) / @plan.sample_rate
}

pub fn Spectrogram.frequency(self, bin: Int) -> F64 { @plan.hertz_at(half_bins: 2 * bin) }

// The top of the range is exact, where a product could round to either side of it.
fn Plan.hertz_at(self, half_bins: Int) -> F64 {
  if half_bins == @framing.size { @sample_rate / 2.0 } else { F64(half_bins) / 2.0 * @bin_width() }
}

// The hertz from one bin to the next.
pub fn Plan.bin_width(self) -> F64 { @sample_rate / F64(@framing.size) }

// Turns the transform back into a signal. If nothing was edited, that's the original within
// rounding.
pub fn Spectrogram.rebuild(self) -> List<F64> {
  claim result.size == @signal_length

  // It adds up every frame's inverse transform, each at the place where `analyze` took it from.
  claim any pieces: List<List<F64>> { @inverts_to(pieces) and @plan.adds_up_to(pieces, result) }

  var signal = List.filled(@signal_length, 0.0)
  var tapered = List.filled(@plan.framing.size, 0.0), scratch = @plan.fft.scratch()
  spec var inverted: [List<F64>] = []
  for frame, bins in @frames {
    invariant inverted.size == frame and signal.size == @signal_length
    invariant @plan.adds_up_to(inverted, signal)

    @plan.fft.inverse(bins, edit tapered, edit scratch)
    @plan.add_piece(frame, tapered, edit signal)
    spec inverted = inverted + [tapered]
  }

  prove @inverts_to(inverted)
  signal
}

fn Plan.add_piece(self, frame: Int, piece: [F64], edit signal: List<F64>) {
  claim signal.size == old signal.size
  claim every sample, value in signal {
    identical(value, @with_piece((old signal)[sample], frame, piece, sample))
  }

  start = @framing.start(frame)
  (first, end) = @framing.overlap(frame, signal.size)
  for at in first..end { signal[start + at] += piece[at] * @inverse_weights[at] }
}

// Each piece is the inverse transform of its frame.
spec fn Spectrogram.inverts_to(self, pieces: [List<F64>]) -> Bool {
  pieces.size == @frames.size
    and every frame, piece in pieces { @plan.fft.inverts(@frames[frame], piece) }
}

spec fn Plan.adds_up_to(self, pieces: [List<F64>], signal: [F64]) -> Bool {
  every sample, value in signal { identical(value, @total_at(pieces, sample)) }
}

// Pieces are added in order, since a sum of floats depends on that.
spec fn Plan.total_at(self, pieces: [List<F64>], sample: Int) -> F64 {
  if pieces.size == 0 { return 0.0 }

  last = pieces.size - 1
  @with_piece(@total_at(pieces[..last], sample), last, pieces[last], sample)
}

// A piece adds to each sample that its frame covers, times the inverse weight there.
spec fn Plan.with_piece(self, total: F64, frame: Int, piece: [F64], sample: Int) -> F64 {
  at = sample - @framing.sample_at(frame, 0)
  if 0 <= at < @framing.size and piece.get(at) is some(value) {
    total + value * @inverse_weights[at]
  } else {
    total
  }
}
