test smallest_factor {
  2         => 2
  9         => 3
  35        => 5
  360       => 2
  1_000_003 => 1_000_003
}

test "a cycle that only nearly repeats is kept whole" {
  expect shortest_size([1, 2, 1, 2, 1]) == 5
  expect shortest_size([1, 2, 1, 2, 1, 3]) == 6
}

test "a piece is found however many times it's repeated" {
  for size in 1..=36 {
    piece = List.filled_by(size, index => index == size - 1)
    for times in 1..=36 { expect shortest_size(piece.repeat(times)) == size }
  }
}
