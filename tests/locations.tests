import placement { Tree }
import ./helpers { racks, request_for, seat }

test "a branch has the room of everything inside it" {
  var tree = Tree.new(["floor", "room"])
  tree.add(["first", "a"], 4)
  tree.add(["second", "a"], 10)
  tree.add(["first", "b"], 2)
  tree.add(["first"], 1)

  expect tree.room(["first", "a"]) == 4 and tree.room(["second", "a"]) == 10
  expect tree.room(["first"]) == 7
  expect tree.room([]) == 17
  expect tree.room(["a"]) fails :unknown_location(["a"])
}

test "two levels can't have one name" {
  expect Tree.new(["rack", "host", "rack"]) fails :duplicate_level("rack")
}

test "a location that's refused adds nothing" {
  var tree = Tree.new(["rack", "host"])
  tree.add(["r1", "h1"], 4)

  expect tree.add(["r1", "h1"], 4) fails :already_has_places(["r1", "h1"])
  expect tree.add(["r2", "h1", "gpu"], 1) fails :path_too_long(["r2", "h1", "gpu"])
  expect tree.add(["r2", "h1"], -1) fails :negative_places(-1)
  expect tree.add(["r2", "h1"], each(Size.largest() - 3, Int.max_value())) fails :too_many_places

  expect tree.room([]) == 4
  expect tree.room(["r2"]) fails :unknown_location(["r2"])
}

test "a tree can have 2^56 places" {
  var tree = Tree.new(["host"])
  tree.add(["small"], 4)
  tree.add(["huge"], Size.largest() - 4)
  expect tree.room([]) == Size.largest()
}

test "a location with no places can be given some later" {
  var tree = Tree.new(["host"])
  tree.add(["h1"], 0)
  expect tree.room(["h1"]) == 0

  tree.add(["h1"], 3)
  expect tree.room(["h1"]) == 3
}

type Places = Int where 1 <= it <= 200

test "a location can seat exactly as many as it was given" (places: Places, neighbor: Places) {
  var tree = racks([("r1/a", places), ("r1/b", neighbor)])
  expect tree.room(["r1", "a"]) == places and tree.room(["r1", "b"]) == neighbor

  seat(edit tree, request_for("all", places + neighbor))
  expect tree.place(request_for("one more", 1)) == :no_room
}

test "a location of any size has all its places" {
  places = (1 << each(0..56)) + each(-1, 0, 1)
  expect racks([("r1/a", places)]).room(["r1", "a"]) == places
}
