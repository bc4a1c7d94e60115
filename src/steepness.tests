import ./drawer { Drawer }

test "steepness is how far the nearest ratio that would do is from 1" {
  expect least(Fraction(1, 5), Fraction(1, 20)).is_near(F64(4).ln(), 1e-12)
  expect least(Fraction(5, 1), Fraction(1, 1)).is_near(F64(4).ln(), 1e-12)
  expect least(Fraction(each(3, 5), 4), Fraction(each(1, 9), 2)) == 0.0
}

fn demand(factor: Int, next_wheels: Int = 1) -> Demand {
  steepness = least(Fraction(1, factor), Fraction(0, 1))
  Demand { steepness, stage_count: 1, more_stages: 1, next_wheels }
}

test "two planets can't both have the steepest mesh, but one may have another stage" {
  stock = Stock(Drawer.parse([], ["10,15,20,40,45,60"]))
  expect might_meet(stock, [demand(6), demand(3)], 0)
  expect not might_meet(stock, [demand(6), demand(4)], 0)
  expect might_meet(stock, [demand(6), demand(4)], 1)
  expect not might_meet(stock, [demand(6, 3), demand(4, 3)], 2)
}

test "a planet that's out of reach isn't carried by an easy one" {
  expect not might_meet(Stock(Drawer.parse(["10,60"], [])), [demand(1), demand(7)], 0)
}

expect [0, 1, 2, 3, 4, 5, 6, 7, 8, 9].map(spare => affordable_stages(spare, 2))
  == [0, 1, 2, 2, 2, 3, 4, 4, 4, 5]
