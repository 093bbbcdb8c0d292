test "the normal half width matches the published tables" {
  expect normal_half_width(0.5).is_near(0.6744897502, 1e-9)
  expect normal_half_width(0.95).is_near(1.9599639845, 1e-9)
  expect normal_half_width(0.99).is_near(2.5758293035, 1e-9)
}

fn missable(chances: [F64]) -> F64 {
  missable_stake(chances.map(chance => Stake { weighted: 1.0 / chance, alone: 1.0 }))
}

test "the weight that could be missed is limited both by the chances and by how many have them" {
  expect missable(List.filled(100, 1.0)) == 1.0
  expect missable(List.filled(100, 0.125)) == 8.0
  expect missable(List.filled(100, 0.5) + [5e-324]) == 2.0
  expect missable(List.filled(100, 0.5) + List.filled(40, 1e-6)) == 40.0
}
