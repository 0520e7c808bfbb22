import ./src/models { Sine, named_windows, noise, recording, signals_agree, tone }
import ./tests/helpers { analyze_at_800, analyze_at_8000, lasting, sizes_of }

const hum = Sine(50.0, phase: 0.25)
const whistle = Sine(300.0, 0.2, phase: 0.25)

test "muting a region removes its tone for that time, and nothing else" {
  signal = recording([hum, whistle], sample_rate: 800.0)
  var spectrogram = analyze_at_800(signal)
  spectrogram.mute(Region { start: 0.3, end: 0.7, low: 275.0, high: 325.0 })
  rebuilt = spectrogram.rebuild()

  // The region is samples 240 to 560, and the fades reach half a frame each way.
  expect signals_agree(rebuilt[..208], signal[..208], 1e-12)
  expect signals_agree(rebuilt[272..528], tone(800, 800.0, 50.0)[272..528], 1e-12)
  expect signals_agree(rebuilt[592..], signal[592..], 1e-12)
}

test "a region that's smaller than a cell mutes just the cell that it's in" {
  original = analyze_at_800(noise(200, 1))
  var spectrogram = copy original
  spectrogram.mute(Region { start: 0.104, end: 0.105, low: 58.0, high: 58.0 })
  for frame, bins in spectrogram.frames {
    for bin, value in bins {
      is_nearest = spectrogram.time(frame) == 0.1 and spectrogram.frequency(bin) == 62.5
      expect value == if is_nearest { Complex {} } else { original.frames[frame][bin] }
    }
  }
}

test "muting from the first sample to the last leaves only silence" {
  length = each(1, 100, 113)
  var spectrogram = analyze_at_800(noise(length, 1))
  spectrogram.mute(
    each(Region {}, Region { start: 0.0, end: F64(length - 1) / 800.0, low: 0.0, high: 400.0 })
  )
  expect spectrogram.rebuild() == List.filled(length, 0.0)
}

test "a region outside the signal mutes nothing" {
  original = analyze_at_800(noise(each(0, 80), 1))
  var spectrogram = copy original
  spectrogram.mute(
    each(
      Region { end: -0.001 },
      Region { start: 0.1 },
      Region { high: -1.0 },
      Region { low: 401.0 },
    )
  )
  expect spectrogram.frames == original.frames
}

test "a region that's backward or not a number is refused" {
  var spectrogram = analyze_at_800(noise(80, 1))
  bad = each(
    Region { start: 2.0, end: 1.0 },
    Region { low: 2.0, high: 1.0 },
    Region { end: F64.nan() },
  )
  expect spectrogram.mute(bad) fails BadRegion {}
}

test "a soft mask from time 0 scales the whole signal" {
  signal = noise(100, 1)
  var spectrogram = analyze_at_800(signal)
  spectrogram.apply_mask(cell => if 0.0 <= cell.time < 0.125 { 0.25 } else { 1.0 })
  expect signals_agree(spectrogram.rebuild(), signal.map(sample => sample / 4.0), 1e-14)
}

test "a mask can choose cells by their strength or their frequency" {
  by_strength = each(true, false)
  var spectrogram = analyze_at_800(recording([hum, whistle], sample_rate: 800.0))
  spectrogram.apply_mask(cell => {
    is_hum = if by_strength { cell.amplitude > 0.3 } else { cell.frequency < 100.0 }
    if is_hum { 1.0 } else { 0.0 }
  })

  expect signals_agree(spectrogram.rebuild()[64..736], tone(800, 800.0, 50.0)[64..736], 1e-12)
}

test "a cell's amplitude is its tone's, even in the first and last bins" {
  bin = each(0, 9, 32)
  spectrogram = analyze_at_800(tone(200, 800.0, 12.5 * F64(bin), 0.7))
  expect spectrogram.cell(6, bin).amplitude.is_near(0.7, 1e-12)
}

test "an odd size's last bin lies below half the sample rate, so it has a mirror image" {
  spectrogram = Plan(9.0, 9, 9, :rectangular).analyze(tone(27, 9.0, 4.0, 0.7))
  expect spectrogram.cell(1, 4).amplitude.is_near(0.7, 1e-12)
}

test "a cell has its bin's frequency, and its frame's time or else the nearest sample's" {
  spectrogram = analyze_at_800(noise(41, 1))
  cells = List.filled_by(spectrogram.frames.size, frame => spectrogram.cell(frame, 5 * frame))
  expect cells.map(cell => cell.time) == [0.0, 0.0, 0.02, 0.04, 0.05, 0.05]
  expect cells.map(cell => cell.frequency) == [0.0, 62.5, 125.0, 187.5, 250.0, 312.5]
}

test "a mask with a bad gain changes nothing" {
  bad = each(-0.1, 1.1, F64.nan())
  original = analyze_at_800(noise(80, 1))
  var spectrogram = copy original
  expect spectrogram.apply_mask(cell => if cell.frame == 3 and cell.bin == 5 {
    bad
  } else {
    0.0
  }) fails BadGain { frame: 3, bin: 5 }

  expect spectrogram.frames == original.frames
}

test "a refused edit says what's wrong" {
  var spectrogram = analyze_at_8000(List.filled(600, 0.0))
  expect spectrogram.mute(Region { start: 2.0, end: 1.0 }) fails BadRegion(e)
    and "{e}" == "a region needs start <= end and low <= high"
  expect spectrogram.apply_mask(cell => if cell.frequency < 1000.0 {
    1.0
  } else {
    2.0
  }) fails BadGain(e) and "{e}" == "the gain for bin 64 of frame 0 isn't from 0 to 1"
}

test "the last bin ends at exactly half the sample rate, however its width rounds" {
  sample_rate = each(1.0, 8000.0, 44_100.0)
  size = each(19, 30, 41, 49, 86)
  original = Plan(sample_rate, size, size, :rectangular).analyze(noise(8, 1))
  last = size / 2
  expect original.frequency(last) <= sample_rate / 2.0

  for low in [sample_rate / 2.0, original.frequency(last)] {
    var spectrogram = copy original
    spectrogram.mute(Region { low })
    expect spectrogram.frames[0].find(Complex {}) == last
  }
}

type Small = Int where 1 <= it <= 12
type Quarters = Int where -4 <= it <= 52

// Counting in quarters of a sample and of a bin makes the model exact, and puts many of a region's
// sides right on a cell's.
test "a mute zeroes the cells that are nearest to some point of the region" (
  size: Small,
  stride: Small,
  length: Small,
  times: (Quarters, Quarters),
  pitches: (Quarters, Quarters),
) {
  hop = min(stride, size)
  (start, end) = (min(times.0, times.1), max(times.0, times.1))
  (low, high) = (min(pitches.0, pitches.1), max(pitches.0, pitches.1))
  original = Plan(F64(size), size, hop, :rectangular).analyze(noise(length, 1))
  var spectrogram = copy original
  spectrogram.mute(Region {
    start: F64(start) / F64(4 * size),
    end: F64(end) / F64(4 * size),
    low: F64(low) / 4.0,
    high: F64(high) / 4.0,
  })

  for frame, bins in spectrogram.frames {
    center = (original.time(frame) * F64(4 * size)).round().to_int() else panic("a time is finite")
    is_in_time = any at in center - 2 * hop..=center + 2 * hop {
      start <= at.clamp(0, 4 * (length - 1)) <= end
    }

    for bin, value in bins {
      is_in_band = any at in low..=high { 0 <= at <= 2 * size and (at - 4 * bin).abs() <= 2 }
      expect value
        == if is_in_time and is_in_band { Complex {} } else { original.frames[frame][bin] }
    }
  }
}

const low_and_high: List<Sine> = [Sine(440.0), Sine(3003.0, 0.5)]

const lower_tone = Region { low: 430.0, high: 450.0 }

test "at a long hop, edits are refused ahead of a bad region or gain, and change nothing" {
  signal = recording(low_and_high, seconds: 2.0)
  var spectrogram = analyze_at_8000(signal, hop: 500)
  expect spectrogram.mute(lower_tone) fails HopTooLong {}
  expect spectrogram.mute(Region { start: 2.0, end: 1.0 }) fails HopTooLong {}
  for gain in [1.0, 2.0] { expect spectrogram.apply_mask(_ => gain) fails HopTooLong {} }
  expect "{HopTooLong {}}".ends_with("use a shorter hop")

  expect signals_agree(spectrogram.rebuild(), signal, 1e-9)
  tracks = spectrogram.tracks(lasting)
  expect sizes_of(tracks) == [33, 33]
}

// Whether a mute and a mask are accepted, which even an empty signal shows.
fn accepts_edits(plan: Plan, signal: [F64] = []) -> Bool {
  var spectrogram = plan.analyze(signal)
  spectrogram.mute(lower_tone) catch HopTooLong(_) {
    expect spectrogram.apply_mask(_ => 1.0) fails HopTooLong {}
    return false
  }

  spectrogram.apply_mask(_ => 1.0)
  true
}

test "each named window has a longest hop for edits, whatever the signal" {
  (window, longest) = each(
    (Window.sine, 479),
    (Window.hamming, 463),
    (Window.hann, 407),
    (Window.blackman, 359),
    (Window.blackman_harris, 309),
  )

  for signal in [recording(low_and_high, seconds: 2.0), []] {
    expect accepts_edits(Plan(8000.0, 512, longest, window), signal)
    expect not accepts_edits(Plan(8000.0, 512, longest + 1, window), signal)
  }
}

test "the rectangle can be edited at any hop" {
  expect accepts_edits(Plan(8000.0, 512, 512, :rectangular), recording(low_and_high, seconds: 2.0))
}

test "no named window's edits are refused at a hop of half the size or less" {
  window = each(named_windows)
  for size in 2..=24 {
    for hop in 1..=size / 2 { expect accepts_edits(Plan(1.0, size, hop, window)) }
  }

  for size in [511, 512, 4096] { expect accepts_edits(Plan(1.0, size, size / 2, window)) }
}

test "a custom weight counts by its size beside the largest, and a tenth is enough" {
  expect accepts_edits(Plan(1.0, 2, 2, :custom([10.0, each(1.0, -1.0)])))
  expect not accepts_edits(Plan(1.0, 2, 2, :custom([10.0, 0.999])))

  // Faint weights in several frames don't add up.
  expect not accepts_edits(Plan(1.0, 6, 2, :custom([1.0, 0.09, 1.0, 0.09, 1.0, 0.09])))
}

type FrameSize = Int where 4 <= it <= 64
type Overlap = Int where 0 <= it <= 32

test "at any hop, editing a cell moves no sample by more than ten times what the cell held" (
  size: FrameSize,
  overlap: Overlap,
  bin: u8,
  seed: u8,
  by_mask: Bool,
) {
  signal = noise(3 * size, seed)
  uneven = Window.custom(noise(size, seed).map(weight => weight + 0.9))
  for window in named_windows + [uneven] {
    plan = Plan(1.0, size, size - overlap % size, window) catch PlanError(_) { continue }
    var spectrogram = plan.analyze(signal)
    cell = spectrogram.cell(spectrogram.frames.size / 2, bin % plan.bin_count())
    held = cell.amplitude * plan.weight_sum / F64(size)
    {
      if by_mask {
        spectrogram.apply_mask(other => if other == cell { 0.0 } else { 1.0 })
      } else {
        spectrogram.mute(Region {
          start: cell.time,
          end: cell.time,
          low: cell.frequency,
          high: cell.frequency,
        })
      }
    } catch HopTooLong(_) {
      expect 2 * plan.framing.hop > size or window is :custom(_)
    }

    expect signals_agree(spectrogram.rebuild(), signal, 10.0 * held + 1e-9)
  }
}
