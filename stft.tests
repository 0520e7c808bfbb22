import math { tau }
import ./src/models { is_close, named_windows, noise, signals_agree, slow_bin, tone }

test "a hop that skips samples is refused" {
  expect Plan(8000.0, 64, each(65, Int.max_value()), :rectangular) fails :unrecoverable(64)
}

test "a window that falls to zero needs some overlap" {
  window: Window = each(:sine, :hann, :blackman)
  expect Plan(8000.0, 64, 64, window) fails :unrecoverable(0)
  expect Plan(8000.0, 64, 63, window).framing.hop == 63
}

test "a window that stays above zero needs no overlap" {
  window: Window = each(:rectangular, :hamming, :blackman_harris)
  expect Plan(sample_rate: 8000.0, size: 64, hop: 64, window: window).framing.hop == 64
}

test "custom weights are checked" {
  expect Plan(1.0, 4, 2, :custom([1.0, 0.0, 1.0, 0.0])) fails :unrecoverable(1)
  expect Plan(1.0, 2, 1, :custom([0.0, 0.0])) fails :unrecoverable(0)
  expect Plan(1.0, 3, 1, :custom([1.0, 1.0])) fails :wrong_weight_count
  expect Plan(1.0, 2, 1, :custom([1.0, each(F64.nan(), F64.infinity())])) fails :bad_weight(1)
  expect Plan(1.0, 2, 1, :custom([1.0, -1.0])) fails :not_a_taper
}

test "numbers that mean nothing are refused" {
  expect Plan(each(0.0, -1.0, F64.nan(), F64.infinity()), 8, 2) fails :bad_sample_rate
  expect Plan(1.0, each(0, -8), 2) fails :bad_size
  expect Plan(1.0, 8, each(0, -2)) fails :bad_hop
}

test "each frame is the transform of the tapered samples around its time" {
  size = each(8, 9, 14)
  signal = noise(each(5, 20), 1)
  padded = List.filled(size, resting_level(signal.first_items(size)))
    + signal
    + List.filled(size, resting_level(signal.last_items(size)))

  spectrogram = Plan(1.0, size, 3).analyze(signal)
  for frame, bins in spectrogram.frames {
    center = spectrogram.time(frame).to_int() else panic("a time is finite")
    tapered = List.filled_by(size, n => {
      hann = 0.5 - 0.5 * (tau * F64(n) / F64(size)).cos()
      Complex { re: hann * padded[size + center - size / 2 + n] }
    })

    expect bins.size == size / 2 + 1
    for bin, value in bins { expect is_close(value, slow_bin(tapered, bin)) }
  }
}

test "frames and bins are labeled in seconds and hertz" {
  spectrogram = Plan(800.0, 80, 20).analyze(tone(200, 800.0, 130.0))
  expect spectrogram.frames.size == 13
  expect [0, 1, 12].map(frame => spectrogram.time(frame)) == [-0.025, 0.0, 0.275]
  expect spectrogram.frames[6].find_max_by(value => value.magnitude()) == 13
  expect spectrogram.frequency(13) == 130.0
}

test "a bad sample is refused by its index" {
  sample = each(F64.nan(), F64.infinity(), -1e251)
  expect Plan(1.0, 4, 1).analyze([0.0, 1.0, sample]) fails BadSample { index: 2 }
}

test "refusals say what's wrong, and the first fault is the one that's named" {
  expect Plan(0.0, 0, 0) fails PlanError(e)
    and "{e}" == "the sample rate must be finite and above 0"
  expect Plan(8000.0, 0, 0) fails PlanError(e) and "{e}" == "the frame size must be at least 1"
  expect Plan(8000.0, 512, 0) fails PlanError(e) and "{e}" == "the hop must be at least 1"
  expect Plan(8000.0, 512, 512) fails PlanError(e)
    and "{e}" == "sample 0 from the start of each frame would be lost, so use a shorter hop"
  expect Plan(8000.0, 512, 128).analyze([0.0, 1.0, F64.nan(), F64.infinity()]) fails BadSample(e)
    and "{e}" == "sample 2 isn't a number from -1e+250 to 1e+250"
}

test "every named window rebuilds signals that are empty, short or uneven" {
  window = each(named_windows)
  (size, hop) = each((2, 1), (16, 4), (15, 7), (22, 5))
  plan = Plan(1.0, size, hop, window)
  for length in [0, 1, 2, size - 1, size, size + 1, 53] {
    signal = noise(length, 1)
    expect signals_agree(plan.analyze(signal).rebuild(), signal, 1e-14)
  }
}

test "rounding grows no faster than the number of frames that overlap" {
  (hop, tolerance) = each((4, 1e-14), (1, 512e-16))
  signal = List.filled(8, 9.81)
  rebuilt = Plan(1.0, 512, hop, each(:rectangular, :hann)).analyze(signal).rebuild()
  expect signals_agree(rebuilt, signal, 9.81 * tolerance)
}

type SmallWeight = Int where 0 <= it <= 3
type SmallHop = Int where 1 <= it <= 8

test "a window is refused if a sample gets no weight, and otherwise rebuilds" (
  first: SmallWeight,
  rest: List<SmallWeight>,
  hop: SmallHop,
  length: u8,
) {
  weights = ([first].list() + rest).map(weight => F64(weight))

  // Lay frames along a signal, and look at one hop of it past the first frame.
  var total = List.filled(2 * weights.size + hop, 0.0)
  for start in 0..weights.size + hop by hop {
    for at, weight in weights { total[start + at] += weight }
  }

  if total[weights.size..weights.size + hop].has(0.0) {
    expect Plan(1.0, weights.size, hop, :custom(weights)) fails :unrecoverable(_)
  } else {
    signal = noise(length, 1)
    rebuilt = Plan(1.0, weights.size, hop, :custom(weights)).analyze(signal).rebuild()
    expect signals_agree(rebuilt, signal, 1e-14)
  }
}

// Weights of either sign, down to a thousandth of the largest.
type Thousandths = Int where -1000 <= it <= 1000, it != 0
type Weights = List<Thousandths> where 1 <= it.size <= 40

test "uneven and negative weights rebuild a signal on an offset, at any hop" (
  given: Weights,
  hop: u8,
  length: u8,
  offset: i16,
) {
  window = Window.custom(given.map(weight => F64(weight)))
  if given.sum() <= 0 {
    expect Plan(1.0, given.size, 1, window) fails :not_a_taper
    return
  }

  signal = noise(length, 1).map(sample => sample + F64(offset))
  rebuilt = Plan(1.0, given.size, 1 + hop % given.size, window).analyze(signal).rebuild()
  expect signals_agree(rebuilt, signal, 1e-11 * (1.0 + F64(offset).abs()))
}

test "the faintest weight that's accepted still rebuilds nine digits" {
  size = each(1024, 1009)
  var weights = List.filled(size, 1.0)
  weights[7] = 1e-5
  signal = noise(1500, 1)
  expect signals_agree(
    Plan(1.0, size, size, :custom(weights)).analyze(signal).rebuild(),
    signal,
    1e-9,
  )
}

test "huge and tiny signals keep their precision" {
  scale = each(1e-300, max_sample)
  signal = tone(100, 1.0, each(0.0, 0.13), scale)
  expect signals_agree(Plan(1.0, each(32, 31), 8).analyze(signal).rebuild(), signal, 1e-14 * scale)
}
