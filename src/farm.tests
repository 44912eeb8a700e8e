import ./fixtures { drawn }

test "a farm has every place and every hen, with Maureen last" (seed: Int) {
  farm = drawn(seed)
  expect Place.all.all(place => farm.place(farm.square(place)) == place)
  expect farm.place(grid.middle) == :yard
  expect farm.pecking_order.size == 5 and Hen.all.all(hen => farm.pecking_order.has(hen))
  expect farm.pecking_order.last() == :maureen
}

test "the astronomer starts at the barn, which Maureen never visits" (seed: Int) {
  farm = drawn(seed)
  barn = farm.square(:barn)
  expect farm.round(:astronomer)[0] == barn
  expect not farm.round(:maureen).has(barn)
  expect grid.distance(farm.ladder, barn) >= 2
}

test "a seed repeats its farm, and another seed gives another" {
  expect drawn(1) == drawn(1)
  expect drawn(1) != drawn(2)
}

expect is_round([0, 1]) and not is_round([0]) and not is_round([0, 1, 2]) and not is_round([2, 3])

expect has_each_place_once(Place.all) and not has_each_place_once(Place.all[..8] + [:yard])
expect is_old_order(Hen.all.reversed()) and not is_old_order(Hen.all)
expect not is_old_order([:denise, :denise, :augusta, :prudence, :maureen])

test "the rooster patrols the whole fence, and the astronomer paces next door and back" (
  seed: Int,
) {
  farm = drawn(seed)
  expect farm.round(:rooster).sorted() == [0, 1, 2, 3, 5, 6, 7, 8]
  expect farm.round(:astronomer).size == 2
}
