const pair = Stage { driver: 20, driven: 60 }

test "each mesh reverses the planet, and an idler adds a mesh" {
  expect Train { stages: [pair] }.direction() == :opposite
  expect Train { stages: [pair], idler: 12 }.direction() == :same
  expect Train { stages: [pair, pair] }.direction() == :same
  expect Train { stages: [pair, pair], idler: 12 }.direction() == :opposite
}

test "an idler is a wheel, but has no part in the ratio" {
  train = Train { stages: [pair, Stage { driver: 7, driven: 11 }], idler: 12 }
  expect train.wheels() == [20, 60, 7, 11, 12]
  expect train.wheel_count() == 5 and train.total_teeth() == 110
  expect train.ratio() == Fraction(140, 660)
}

test "a ratio past 64 bits doesn't wrap" {
  train = Train { stages: List.filled(8, Stage { driver: 256, driven: 1 }) }
  expect "{train.ratio()}" == "18446744073709551616/1"
}

test "a length's count of wheels has the idler, if its direction takes one" {
  expect [1, 2, 3].map(stage_count => wheels_needed(stage_count, :same)) == [3, 4, 7]
  expect [1, 2, 3].map(stage_count => wheels_needed(stage_count, :opposite)) == [2, 5, 6]
}
