// Complex numbers, with the few operations that a Fourier transform needs.

import math { tau }

pub data Complex { re: F64 = 0.0, im: F64 = 0.0 }

pub Complex is vector

// Returns the point on the unit circle at this many whole turns, counterclockwise from 1.
pub fn Complex.from_turns(turns: F64) -> Complex {
  Complex { re: (tau * turns).cos(), im: (tau * turns).sin() }
}

pub inline fn Complex.times(self, other: Complex) -> Complex {
  Complex { re: @re * other.re - @im * other.im, im: @re * other.im + @im * other.re }
}

pub inline fn Complex.conjugate(self) -> Complex { Complex { re: @re, im: -@im } }

pub inline fn Complex.times_i(self) -> Complex { Complex { re: -@im, im: @re } }

pub fn Complex.magnitude(self) -> F64 {
  // hypot is much slower, so it's kept for squares that overflow or underflow.
  square = @re * @re + @im * @im
  if F64.smallest_normal() <= square <= F64.max_value() { square.sqrt() } else { @re.hypot(@im) }
}

// Returns the angle in radians, from -pi to pi.
pub fn Complex.phase(self) -> F64 { @im.atan2(@re) }

expect Complex { re: 1.0, im: 2.0 } * Complex { re: 3.0, im: 4.0 } == Complex { re: -5.0, im: 10.0 }
expect Complex.from_turns(0.125).phase().is_near(tau / 8.0, 1e-15)

test "a magnitude is right at any scale" {
  scale = each(1e-300, 1.0, 1e300)
  expect Complex { re: 3.0 * scale, im: -4.0 * scale }.magnitude()
    .is_near(5.0 * scale, 1e-14 * scale)
}
