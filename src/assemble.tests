fn bench(cut: [Text], own: [Text], stage_count: StageCount, direction: Direction) -> Bench {
  Bench.of(Drawer.parse(cut, own), stage_count, direction) else panic("too few wheels")
}

test "the train with the fewest teeth is chosen, and small meshes with small" {
  expect bench(["10-99"], [], 2, :same).assemble(600, 1001)?.wheels() == [24, 13, 25, 77]
}

test "the halves don't share a wheel that there's only one of" {
  expect bench([], ["20,30,40,50"], 2, :same).assemble(600, 800) is none
  expect bench([], ["20x2,30,40"], 2, :same).assemble(600, 800)?.wheels() == [20, 20, 30, 40]
  expect bench([], ["10,20,30,40,60"], 2, :same).assemble(600, 800)?.wheels() == [10, 20, 60, 40]
}

test "the idler is the smallest wheel that's left" {
  expect bench([], ["20,30,40,60"], 1, :same).assemble(20, 60)?.wheels() == [20, 60, 30]
  expect bench([], ["20x2,30,60"], 1, :same).assemble(20, 60)?.wheels() == [20, 60, 20]
}

test "there's no bench without a wheel to spare for the idler" {
  drawer = Drawer.parse([], ["20,60"])
  expect Bench.of(drawer, 1, :same) is none and Bench.of(drawer, 1, :opposite) is not none
}
