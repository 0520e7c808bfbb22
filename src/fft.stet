// The discrete Fourier transform of complex values, in O(n log n) time for every size.

import ./complex { Complex }

// The tables for transforms of one size.
pub type Fft { pub readonly size: Size, passes: List<Pass>, chirp: Chirp? }

// Most sizes that people choose are products of these.
table Radix | ways: Int {
  four      | 4
  two       | 2
  three     | 3
  five      | 5
}

// One pass of Stockham's algorithm, which splits each of `stride` interleaved transforms into
// `radix.ways` transforms of `groups` values. Each group has a twiddle for each output but its
// first.
type Pass { radix: Radix, groups: Size, stride: Size, twiddles: List<Complex> }

// Bluestein's algorithm turns a transform of any other size into a convolution with a chirp, which
// can be padded to a power of two. `filter` is the chirp's transform, divided by that padded size.
type Chirp { factors: List<Complex>, filter: List<Complex> }

// Working memory for one Fft, which can be reused from call to call.
pub type Scratch { spare: List<Complex>, padded: List<Complex> }

pub fn Fft.new(size: Size) -> Fft {
  require size >= 1

  if passes_for(size) is some(passes) { return Fft { size, passes, chirp: none } }

  var padded_size = 1
  while padded_size < 2 * size - 1 { padded_size *= 2 }
  passes = passes_for(padded_size) else panic("a power of two splits into passes")
  chirp = Chirp(size, padded_size, passes)
  Fft { size, passes, chirp }
}

pub fn Fft.scratch(self) -> Scratch {
  padded_size = if @chirp is some(chirp) { chirp.filter.size } else { 0 }
  Scratch {
    spare: List.filled(max(@size, padded_size), Complex {}),
    padded: List.filled(padded_size, Complex {}),
  }
}

// Replaces value k with the sum over n of values[n] * e^(-2 pi i k n / size).
pub fn Fft.transform(self, edit values: List<Complex>, edit scratch: Scratch) {
  require values.size == @size

  chirp = @chirp else {
    run_passes(@passes, edit values, edit scratch.spare)
    return
  }

  for n, value in values { scratch.padded[n] = value * chirp.factors[n] }
  scratch.padded[@size..].fill(Complex {})
  run_passes(@passes, edit scratch.padded, edit scratch.spare)

  // A forward transform between two conjugations is an inverse one.
  for k, edit value in scratch.padded { value = (value * chirp.filter[k]).conjugate() }
  run_passes(@passes, edit scratch.padded, edit scratch.spare)
  for k, edit value in values { value = scratch.padded[k].conjugate() * chirp.factors[k] }
}

// Returns none if the size has a prime factor above 5.
fn passes_for(size: Size) -> List<Pass>? {
  var passes = List<Pass>(), length = size
  while length > 1 {
    radix = try Radix.all.first_where(radix => length % radix.ways == 0)
    groups = length / radix.ways
    var twiddles = List<Complex>()
    for group in 0..groups {
      for way in 1..radix.ways {
        twiddles.push(Complex.from_turns(-F64(group * way) / F64(length)))
      }
    }

    passes.push(Pass { radix, groups, stride: size / length, twiddles })
    length = groups
  }

  passes
}

fn Chirp.new(size: Size, padded_size: Size, passes: [Pass]) -> Chirp {
  // Factor n is n^2 / (2 size) turns. Whole turns are dropped as integers, where it costs no
  // precision.
  var factors = List<Complex>(), square = 0
  for n in 0..size {
    factors.push(Complex.from_turns(-F64(square) / F64(2 * size)))
    square = (square + 2 * n + 1) % (2 * size)
  }

  var filter = List.filled(padded_size, Complex {}), spare = List.filled(padded_size, Complex {})
  for n, factor in factors {
    filter[n] = factor.conjugate() / F64(padded_size)
    if n > 0 { filter[padded_size - n] = filter[n] }
  }

  run_passes(passes, edit filter, edit spare)
  Chirp { factors, filter }
}

fn run_passes(passes: [Pass], edit values: List<Complex>, edit spare: List<Complex>) {
  for pass in passes {
    match pass.radix {
      :two => run_pass<2>(pass, values, edit spare, butterfly2)
      :three => run_pass<3>(pass, values, edit spare, butterfly3)
      :four => run_pass<4>(pass, values, edit spare, butterfly4)
      :five => run_pass<5>(pass, values, edit spare, butterfly5)
    }

    swap(edit values, edit spare)
  }
}

inline fn run_pass<ways>(
  pass: Pass,
  input: [Complex],
  edit output: [Complex],
  butterfly: fn([Complex; ways]) -> [Complex; ways],
) {
  stride = pass.stride
  spacing = pass.groups * stride
  for group in 0..pass.groups {
    var twiddles = [Complex {}; ways]
    for way in 1..ways { twiddles[way] = pass.twiddles[group * (ways - 1) + way - 1] }

    for lane in 0..stride {
      var inputs = [Complex {}; ways]
      for way in 0..ways { inputs[way] = input[group * stride + lane + way * spacing] }

      outputs = butterfly(inputs)
      first = group * stride * ways + lane
      output[first] = outputs[0]
      for way in 1..ways { output[first + way * stride] = outputs[way] * twiddles[way] }
    }
  }
}

// Each butterfly is a whole transform of 2 to 5 values.
inline fn butterfly2(x: [Complex; 2]) -> [Complex; 2] { [x[0] + x[1], x[0] - x[1]] }

const third = Complex.from_turns(1.0 / 3.0)

inline fn butterfly3(x: [Complex; 3]) -> [Complex; 3] {
  sum = x[1] + x[2]
  even = x[0] - sum * 0.5
  odd = (x[1] - x[2]).times_i() * third.im
  [x[0] + sum, even - odd, even + odd]
}

inline fn butterfly4(x: [Complex; 4]) -> [Complex; 4] {
  (even_sum, even_difference) = (x[0] + x[2], x[0] - x[2])
  (odd_sum, odd_difference) = (x[1] + x[3], (x[1] - x[3]).times_i())
  [
    even_sum + odd_sum,
    even_difference - odd_difference,
    even_sum - odd_sum,
    even_difference + odd_difference,
  ]
}

const fifth = Complex.from_turns(0.2)
const two_fifths = Complex.from_turns(0.4)

inline fn butterfly5(x: [Complex; 5]) -> [Complex; 5] {
  (outer_sum, outer_difference) = (x[1] + x[4], (x[1] - x[4]).times_i())
  (inner_sum, inner_difference) = (x[2] + x[3], (x[2] - x[3]).times_i())
  even1 = x[0] + outer_sum * fifth.re + inner_sum * two_fifths.re
  even2 = x[0] + outer_sum * two_fifths.re + inner_sum * fifth.re
  odd1 = outer_difference * fifth.im + inner_difference * two_fifths.im
  odd2 = outer_difference * two_fifths.im - inner_difference * fifth.im
  [x[0] + outer_sum + inner_sum, even1 - odd1, even2 - odd2, even2 + odd2, even1 + odd1]
}
