// Signals and slow, obvious versions that the other tests share.

import math { tau }
import random
import ./complex { Complex }
import ./course { Line, Point }
import ./window { Window }

// Returns samples that are spread evenly from -1 to 1.
pub fn noise(length: Size, seed: Int) -> List<F64> {
  var rng = random.new(seed)
  List.filled_by(length, _ => 2.0 * rng.float() - 1.0)
}

// One bin of the Fourier transform, straight from its definition.
pub fn slow_bin(values: [Complex], bin: Int) -> Complex {
  var re = 0.0, im = 0.0
  for n, value in values {
    angle = -tau * F64(bin * n % values.size) / F64(values.size)
    re += value.re * angle.cos() - value.im * angle.sin()
    im += value.re * angle.sin() + value.im * angle.cos()
  }

  Complex { re, im }
}

// The least-squares line, straight from its definition. With one point, it's level.
pub fn slow_line(points: [Point]) -> Line {
  var total_frame = 0.0, total_frequency = 0.0
  for point in points {
    total_frame += point.frame
    total_frequency += point.frequency
  }

  count = F64(points.size)
  mean = Point { frame: total_frame / count, frequency: total_frequency / count }
  var covariance = 0.0, variance = 0.0
  for point in points {
    covariance += (point.frame - mean.frame) * (point.frequency - mean.frequency)
    variance += (point.frame - mean.frame).powi(2)
  }

  Line { through: mean, slope: if points.size == 1 { 0.0 } else { covariance / variance } }
}

pub fn is_close(a: Complex, b: Complex) -> Bool {
  a.re.is_near(b.re, 1e-12) and a.im.is_near(b.im, 1e-12)
}

// A lone cosine, measured in samples. Some tests depend on its exact rounding.
pub fn tone(length: Size, sample_rate: F64, frequency: F64, amplitude: F64 = 1.0) -> List<F64> {
  List.filled_by(length, n => amplitude * (tau * frequency * F64(n) / sample_rate).cos())
}

// It sounds from `start` to `end` seconds. It starts at `hertz` with a `phase` in turns, and gains
// `slope` hertz a second. That slope itself grows by `bend` each second.
pub data Sine {
  hertz: F64,
  amplitude: F64,
  slope: F64,
  bend: F64,
  phase: F64,
  start: F64,
  end: F64,
}

pub fn Sine.new(
  hertz: F64,
  amplitude: F64 = 1.0,
  slope: F64 = 0.0,
  bend: F64 = 0.0,
  phase: F64 = 0.0,
  start: F64 = 0.0,
  end: F64 = F64.infinity(),
) -> Sine {
  Sine { hertz, amplitude, slope, bend, phase, start, end }
}

fn Sine.at(self, time: F64) -> F64 {
  age = time - @start
  if not (0.0 <= age < @end - @start) { return 0.0 }

  turns = @phase + age * (@hertz + age * (@slope / 2.0 + age * @bend / 6.0))
  @amplitude * (tau * turns).sin()
}

// The sum of some sines, on a constant offset.
pub fn recording(
  sines: [Sine],
  seconds: F64 = 1.0,
  offset: F64 = 0.0,
  sample_rate: F64 = 8000.0,
) -> List<F64> {
  length = (seconds * sample_rate).round().to_int() else panic("a length is finite")
  List.filled_by(length, n => {
    var sum = 0.0
    for sine in sines { sum += sine.at(F64(n) / sample_rate) }
    offset + sum
  })
}

// A custom window that's flat but for a cosine taper over this share of it.
pub fn tukey(size: Size, tapered: F64) -> Window {
  :custom(List.filled_by(size, n => {
    place = F64(min(n, size - n)) / F64(size)
    if place < tapered / 2.0 { 0.5 - 0.5 * (tau * place / tapered).cos() } else { 1.0 }
  }))
}

// A custom window that's the sum of cosines with these factors, of 0, 1, 2 and more cycles.
pub fn cosines(size: Size, factors: [F64]) -> Window {
  :custom(List.filled_by(size, n => {
    var weight = 0.0
    for cycles, factor in factors { weight += factor * (tau * F64(cycles * n) / F64(size)).cos() }
    weight
  }))
}

pub const flat_top: List<F64> = [0.21557895, -0.41663158, 0.277263158, -0.083578947, 0.006947368]

pub fn signals_agree(a: [F64], b: [F64], tolerance: F64) -> Bool {
  a.size == b.size and every n in 0..a.size { a[n].is_near(b[n], tolerance) }
}

pub const named_windows: List<Window> = [Window.sine].list() + cosine_windows

// The windows that keep a constant within the lowest four bins.
pub const cosine_windows: List<Window> = [
  :rectangular,
  :hamming,
  :hann,
  :blackman,
  :blackman_harris,
]
