import ./models { is_close, noise, slow_bin }

fn matches_definition(size: Size, bins: [Int]) -> Bool {
  fft = Fft(size)
  var scratch = fft.scratch()

  // The second round shows that nothing left in the scratch space matters.
  [1, 2].all(seed => {
    parts = noise(2 * size, seed)
    input = List.filled_by(size, n => Complex { re: parts[2 * n], im: parts[2 * n + 1] })
    var output = copy input
    fft.transform(edit output, edit scratch)
    bins.all(bin => is_close(output[bin], slow_bin(input, bin)))
  })
}

test "every small size matches the definition" {
  size = each(1..=50)
  expect matches_definition(size, List.filled_by(size, bin => bin))
}

test "large sizes match the definition, whatever their factors" {
  size = each(243, 480, 625, 882, 1009, 1024, 2048)
  expect matches_definition(size, [0, 1, 7, size / 3, size / 2, size - 1])
}
