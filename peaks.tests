import math { tau }
import ./src/models { Sine, noise, recording, tone }
import ./tests/helpers {
  analyze_at_8000, expect_reading, lasting, plan_with, sizes_of, whole_frame,
}

test "a steady tone's frequency and amplitude are found wherever it falls between bins" {
  // What's left is mostly leakage from the tone's mirror image, which Hamming lets through.
  (window, tolerance) = each(
    (Window.rectangular, 2e-4),
    (Window.hamming, 2e-3),
    (Window.sine, 2e-4),
    (Window.hann, 1e-4),
    (Window.blackman, 1e-4),
    (Window.blackman_harris, 1e-4),
  )
  plan = plan_with(window)
  for frequency in [60.0, 60.004, 60.13, 60.37, 60.5, 60.51, 60.88] {
    [peak] = plan.analyze(tone(256, 256.0, frequency, 3.0)).peaks(whole_frame, 0.5)
      else panic("one tone has one peak")
    expect peak.frequency.is_near(frequency, tolerance)
    expect peak.amplitude.is_near(3.0, 3.0 * tolerance)
    expect peak.time == 0.5
  }
}

test "under the rectangle, faint noise hardly moves a tone that's on a bin" {
  (clean, hiss) = (tone(256, 256.0, 60.0), noise(256, each(1..=5)))
  signal = List.filled_by(256, n => clean[n] + 1e-4 * hiss[n])
  peaks = plan_with(:rectangular).analyze(signal).peaks(whole_frame, 0.5)
  expect peaks.size == 1
  expect peaks[0].frequency.is_near(60.0, 2e-5)
  expect peaks[0].amplitude.is_near(1.0, 2e-5)
}

test "under the rectangle, a short tone at the edge of a frame is as strong as its share of it" {
  signal = tone(64, 256.0, 60.0) + List.filled(192, 0.0)
  peaks = plan_with(:rectangular).analyze(signal).peaks(whole_frame, 0.1)
  expect peaks.size == 1 and peaks[0].amplitude.is_near(0.25, 1e-5)
}

test "a tone that glides four bins in a frame is found at its middle" {
  frequency = each(60.0, 60.2, 60.5)
  signal = List.filled_by(256, n => {
    time = F64(n) / 256.0 - 0.5
    (tau * (frequency * time + 2.0 * time * time)).sin()
  })

  peaks = plan_with(:hann).analyze(signal).peaks(whole_frame, 0.1)
  expect peaks.size == 1 and peaks[0].frequency.is_near(frequency, 0.02)
}

test "peaks come from low to high, without weak ones or a constant offset" {
  sines = [Sine(20.2, 0.1, phase: 0.25), Sine(90.7, phase: 0.25)]
  spectrogram = plan_with(:hann).analyze(recording(sines, offset: 5.0, sample_rate: 256.0))
  expect spectrogram.peaks(whole_frame, 0.09).map(peak => peak.bin) == [20, 91]
  expect spectrogram.peaks(whole_frame, 0.11).map(peak => peak.bin) == [91]
}

test "silence has no peaks" {
  expect plan_with(:hann).analyze(List.filled(256, 0.0)).peaks(whole_frame, 0.0).is_empty()
}

test "huge and tiny tones are found too" {
  amplitude = each(1e-300, max_sample)
  plan = plan_with(each(:hann, :rectangular))
  peaks = plan.analyze(tone(256, 256.0, 60.3, amplitude)).peaks(whole_frame, amplitude / 2.0)
  expect peaks.size == 1 and peaks[0].frequency.is_near(60.3, 1e-4)
  expect peaks[0].amplitude.is_near(amplitude, 1e-4 * amplitude)
}

test "a click is equally strong in every bin, so it has no peaks" {
  var signal = List.filled(256, each(9.81, 0.0))
  signal[100] += 50.0
  expect plan_with(:hann).analyze(signal).peaks(whole_frame, 0.05).size == 0
}

test "under Hamming, a steady tone has faint false tracks beside it" {
  signal = recording([Sine(1007.0, 10.0)], seconds: 4.0)
  tracks = analyze_at_8000(signal, :hamming).tracks(lasting)
  expect sizes_of(tracks) == [250, 249, 249]
  expect_reading(tracks[0], time: 2.0, frequency: 1007.0, amplitude: 10.0)
  expect_reading(tracks[1], time: 2.0, frequency: 934.7, amplitude: 0.0717)
  expect_reading(tracks[2], time: 2.0, frequency: 1079.2, amplitude: 0.0756)

  under_hann = analyze_at_8000(signal).tracks(lasting)
  expect sizes_of(under_hann) == [250]
  expect_reading(under_hann[0], time: 2.0, frequency: 1007.0, amplitude: 10.0)
}

test "a fast glide reads too weak" {
  (slope, frequency, amplitude) = each((2000.0, 1800.0, 0.702), (600.0, 680.0, 0.97))
  signal = recording([Sine(200.0, slope: slope)], seconds: 1.5)
  tracks = analyze_at_8000(signal).tracks(lasting)
  expect sizes_of(tracks) == [94]
  expect_reading(tracks[0], time: 0.8, frequency: frequency, amplitude: amplitude)
}
