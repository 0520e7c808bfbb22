import ./models { is_close, noise, slow_bin }

test "a real transform matches the definition, and its inverse undoes it" {
  size = each(1..=50)
  transform = RealFft(size)
  samples = noise(size, 1)
  var scratch = transform.scratch(), bins = List.filled(size / 2 + 1, Complex {})
  transform.forward(samples, edit bins, edit scratch)

  values = samples.map(re => Complex { re })
  for bin, value in bins { expect is_close(value, slow_bin(values, bin)) }

  var rebuilt = List.filled(size, 0.0)
  transform.inverse(bins, edit rebuilt, edit scratch)
  for n, sample in samples { expect rebuilt[n].is_near(sample, 1e-14) }
}

test "nothing that an earlier call left in the working memory matters" {
  size = each(1..=30)
  transform = RealFft(size)
  var used = transform.scratch(), earlier = List.filled(size / 2 + 1, Complex {})
  spoiled = List.filled(size, F64.nan())
  transform.forward(spoiled, edit earlier, edit used)

  bins = transform.bins_of(noise(size, 1), transform.scratch())
  expect transform.bins_of(noise(size, 1), used) == bins
  expect transform.samples_of(bins, spoiled, used)
    == transform.samples_of(bins, List.filled(size, 0.0), transform.scratch())
}
