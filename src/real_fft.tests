import ./models { is_close, noise, slow_bin }

test "a real transform matches the definition, and its inverse undoes it" {
  size = each(1..=50)
  transform = RealFft(size)
  samples = noise(size, 1)
  var scratch = transform.scratch(), bins = List.filled(size / 2 + 1, Complex {})
  transform.forward(samples, edit bins, edit scratch)

  values = samples.map(re => Complex { re })
  for bin, value in bins { expect is_close(value, slow_bin(values, bin)) }

  var rebuilt = List.filled(size, 0.0)
  transform.inverse(bins, edit rebuilt, edit scratch)
  for n, sample in samples { expect rebuilt[n].is_near(sample, 1e-14) }
}
