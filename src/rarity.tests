fn points(bearers: Size, total: Size) -> Int { surname_points(Share { bearers, total }) }

test "a surname earns less as it gets commoner" {
  expect [1, 10, 100, 1_000, 10_000].map(bearers => points(bearers, 10_000)) == [49, 43, 23, 11, 10]
}

test "rarity shows from the first few entries" {
  expect [1, 2, 3, 4].map(bearers => points(bearers, 5)) == [38, 32, 28, 25]
}
