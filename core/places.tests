test "the lowest free numbers are offered first" {
  var places = Places.new(5)
  for number in [0, 1, 3] { places.hold(number) }
  expect places.first_free(2) == [2, 4]

  places.vacate(1)
  expect places.free == 3 and places.first_free(2) == [1, 2]
  expect not places.is_free(0) and not places.is_free(5)
}

test "a huge capacity needs no memory" {
  var places = Places.new(Size.largest())
  places.hold(0)
  places.hold(Size.largest() - 1)
  expect places.free == Size.largest() - 2 and places.first_free(2) == [1, 2]
}
