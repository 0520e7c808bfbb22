// The Fourier transform of real samples, and its inverse. The upper half of such a transform
// mirrors the lower half, so only bins 0 to size / 2 are kept.

import ./complex { Complex }
import ./fft { Fft }

// An even number of samples is packed in pairs into a complex transform of half the size, and
// `twiddles` untangles the result. An odd number takes a transform of the full size.
pub type RealFft { pub readonly size: Size, fft: Fft, twiddles: List<Complex> }

// Working memory for one RealFft, which can be reused from call to call.
pub type Scratch { values: List<Complex>, inner: fft.Scratch }

pub fn RealFft.new(size: Size) -> RealFft {
  require size >= 1

  if size % 2 == 1 { return RealFft { size, fft: Fft(size), twiddles: [] } }

  twiddles = List.filled_by(size / 2, bin => Complex.from_turns(-F64(bin) / F64(size)))
  RealFft { size, fft: Fft(size / 2), twiddles }
}

pub fn RealFft.scratch(self) -> Scratch {
  Scratch { values: List.filled(@fft.size, Complex {}), inner: @fft.scratch() }
}

pub fn RealFft.forward(self, samples: [F64], edit bins: [Complex], edit scratch: Scratch) {
  require samples.size == @size, bins.size == @size / 2 + 1

  if @size % 2 == 1 {
    for n, sample in samples { scratch.values[n] = Complex { re: sample } }
    @fft.transform(edit scratch.values, edit scratch.inner)
    bins.copy_from(scratch.values[..bins.size])
    return
  }

  half = @size / 2
  for n in 0..half {
    scratch.values[n] = Complex { re: samples[2 * n], im: samples[2 * n + 1] }
  }

  @fft.transform(edit scratch.values, edit scratch.inner)

  packed = scratch.values
  bins[0] = Complex { re: packed[0].re + packed[0].im }
  bins[half] = Complex { re: packed[0].re - packed[0].im }
  for bin in 1..half {
    (value, mirror) = (packed[bin], packed[half - bin].conjugate())
    bins[bin] = (value + mirror - (value - mirror).times_i() * @twiddles[bin]) * 0.5
  }
}

// Undoes `forward`. It runs the same complex transform, between two conjugations.
pub fn RealFft.inverse(self, bins: [Complex], edit samples: [F64], edit scratch: Scratch) {
  require samples.size == @size, bins.size == @size / 2 + 1

  scale = 1.0 / F64(@size)
  if @size % 2 == 1 {
    for bin, value in bins {
      scratch.values[bin] = value.conjugate()
      if bin > 0 { scratch.values[@size - bin] = value }
    }

    @fft.transform(edit scratch.values, edit scratch.inner)
    for n, value in scratch.values { samples[n] = value.re * scale }
    return
  }

  half = @size / 2
  for bin in 0..half {
    (value, mirror) = (bins[bin].conjugate(), bins[half - bin])
    scratch.values[bin] = value + mirror - (value - mirror).times_i() * @twiddles[bin]
  }

  @fft.transform(edit scratch.values, edit scratch.inner)
  for n, value in scratch.values {
    samples[2 * n] = value.re * scale
    samples[2 * n + 1] = -value.im * scale
  }
}

// `forward` gives these bins for these samples, with some working memory.
pub spec fn RealFft.transforms(self, samples: [F64], bins: [Complex]) -> Bool {
  samples.size <= 1 << 48 and any scratch: Scratch {
    @bins_of(samples, scratch) returns _ and identical(@bins_of(samples, scratch), bins)
  }
}

// A claim can't call a function that edits its arguments, so it calls this or `samples_of`.
pub fn RealFft.bins_of(self, samples: [F64], take scratch: Scratch) -> List<Complex> {
  var bins = List.filled(@size / 2 + 1, Complex {})
  @forward(samples, edit bins, edit scratch)
  bins
}

// `inverse` gives these samples for these bins, with some working memory.
pub spec fn RealFft.inverts(self, bins: [Complex], samples: [F64]) -> Bool {
  bins.size <= 1 << 48 and any scratch: Scratch {
    any stale: List<F64> {
      @samples_of(bins, stale, scratch) returns _
        and identical(@samples_of(bins, stale, scratch), samples)
    }
  }
}

pub fn RealFft.samples_of(
  self,
  bins: [Complex],
  take samples: List<F64>,
  take scratch: Scratch,
) -> List<F64> {
  @inverse(bins, edit samples, edit scratch)
  samples
}
