test "a tenant's places are taken until it's released" {
  var roster = Roster.new(1)
  roster.add_location(["a"], 3)
  roster.add_location(["b"], 3)
  roster.admit("wide", 0, [Spot { location: 1, number: 0 }, Spot { location: 2, number: 2 }])
  roster.admit("small", 0, [Spot { location: 2, number: 0 }])
  expect roster.space.room == [3, 2, 1]

  roster.release("wide")
  expect roster.space.room == [5, 3, 2]
  expect roster.tenants.keys() == ["small"]
  expect roster.space.places[2].first_free(2) == [1, 2]
}
