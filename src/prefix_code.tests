test "codes, worked by hand" {
  expect lengths([]) == [] and lengths([7]) == [1]
  expect lengths([1, 8, 2, 1]) == [3, 1, 2, 3]
  expect codes([3, 1, 2, 3]) == [0b011, 0b0, 0b01, 0b111]
  expect codes([1, 1, 2]) fails Damaged {}
}

type Scale = Int where 0 <= it <= 40

test "no code begins another, however uneven the counts are" (scales: List<Scale>) {
  found = lengths(scales.map(scale => Size((1 << scale) - 1)))
  all = codes(found)
  for one in 0..all.size {
    for other in 0..all.size {
      expect one == other
        or Int(all[other]) % (1 << found[one]) != all[one]
        or found[other] < found[one]
    }
  }
}

test "as many symbols as there can be" {
  counts: List<Size> = List.filled_by(1 << max_length, n => n * n)
  expect lengths(counts).all(length => length == max_length)
}
