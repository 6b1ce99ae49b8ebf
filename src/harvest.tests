const rules = Harvest { min_kg_per_hectare: 2000, max_kg_per_hectare: 15_000 }

test "a harvest right on a limit is plausible" {
  expect judge(rules, 0.2, 399.99) == :too_low
  expect judge(rules, 0.2, 400) == :plausible
  expect judge(rules, 0.2, 3000) == :plausible
  expect judge(rules, 0.2, 3000.01) == :too_high
}

test "only the leaf above the ceiling is implausible, and the ceiling rounds down" {
  expect plausible_part(rules, 0.2, 10) == 10
  expect plausible_part(rules, 0.2, 5000) == 3000
  expect plausible_part(Harvest { max_kg_per_hectare: 199 }, 0.0001, 1) == 0.01
}

test "the largest areas and rates don't overflow" {
  vast = Harvest { min_kg_per_hectare: 1 << 56, max_kg_per_hectare: 1 << 56 }
  expect judge(vast, 900_000_000_000_000, 5) == :too_low
  expect plausible_part(vast, 900_000_000_000_000, 5) == 5
}
