import ./helpers { pair }

test "only idlers are swapped, and only if a size was chosen" {
  drawer = Drawer.parse(["12-60"], [])
  trains = [pair(20, 40, 12), pair(20, 60), pair(30, 50, 12)]
  expect resize_together(trains, 40, drawer) == [pair(20, 40, 40), pair(20, 60), pair(30, 50, 40)]
  expect resize_together(trains, none, drawer) == trains
}

test "a train keeps its idler if the chosen size is missing, or is in use in a stage" {
  trains = [pair(20, 30, 12), pair(40, 60)]
  drawer = Drawer.parse([], ["12,20,30,40,60"])
  expect resize_together(trains, Teeth(each(20, 30, 40, 41, 60)), drawer) == trains
}

test "spare wheels go to the first trains of a plan, but to every train of a shortlist" {
  drawer = Drawer.parse(["12-30"], ["40x2"])
  trains = [pair(20, 21, 12), pair(20, 22, 12), pair(20, 23, 12)]
  expect resize_together(trains, 40, drawer).map(train => train.idler) == [40, 40, 12]
  expect resize_each(trains, 40, drawer).map(train => train.idler) == [40, 40, 40]
}

test "an idler that has the chosen size keeps it, and takes no second wheel" {
  trains = [pair(20, 21, 12), pair(22, 23, 40), pair(24, 25, 50)]
  expect resize_together(trains, 40, Drawer.parse([], ["12,20-25,40,50"])) == trains
  expect resize_together(trains, 40, Drawer.parse([], ["12,20-25,40x3,50"]))
    .all(train => train.idler == 40)
}
