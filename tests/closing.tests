import ./helpers { at, places_of, put, racks, request_for, seat }

test "groups keep their closed places, which aren't room even once they're released" {
  var tree = racks([("r1/a", 4), ("r1/b", 4), ("r2/c", 6)])
  put(edit tree, "low", "r1/a#0", priority: 1)
  put(edit tree, "high", "r1/a#1 r1/b#0", priority: 3)

  expect tree.close(["r1", "a"]) == ["high", "low"]
  expect places_of(tree, "low") == "r1/a#0" and places_of(tree, "high") == "r1/a#1 r1/b#0"
  expect tree.room(["r1", "a"]) == 0 and tree.room(["r1"]) == 3 and tree.room([]) == 9
  expect seat(edit tree, request_for("new", 2, spread: :within("host"))) == "r1/b#1 r1/b#2"

  tree.release("low")
  expect tree.room(["r1", "a"]) == 0
  tree.reopen(["r1", "a"])
  expect tree.room(["r1", "a"]) == 3
}

test "a rack and its host are closed and reopened separately" {
  var tree = racks([("r1/a", 2), ("r1/b", 2), ("r2/c", 2)])
  tree.close(["r1", "a"])
  tree.close(["r1"])
  tree.add(["r1", "d"], 3)
  expect tree.room([]) == 2 and tree.closed_locations() == [["r1"], ["r1", "a"]]

  tree.reopen(["r1", "b"])
  expect tree.room([]) == 2 and tree.closed_locations() == [["r1"], ["r1", "a"]]

  put(edit tree, "g", "r1/b#1")
  expect put(edit tree, "h", "r1/b#1") fails :place_taken(at("r1/b", 1))
  expect tree.close(["r1"]) == ["g"]

  tree.reopen(["r1"])
  expect tree.room(["r1"]) == 4 and tree.closed_locations() == [["r1", "a"]]
  expect tree.close(["r9"]) fails :unknown_location(["r9"])
  expect tree.reopen(["r9"]) fails :unknown_location(["r9"])
}

test "closing the empty path closes what's added later, until that very path is reopened" {
  var tree = racks([("r1/a", 1)])
  tree.close([])
  tree.add(["r2", "b"], 3)
  expect tree.closed_locations() == [[]]
  expect tree.place(request_for("job", 2)) == :no_room

  tree.reopen(["r2"])
  expect tree.room([]) == 0

  tree.reopen([])
  expect seat(edit tree, request_for("job", 2)) == "r2/b#0 r2/b#1"
}

test "closing names the groups there by higher priority, then larger, then older" {
  var tree = racks([("r1", 1), ("r1/a", 5), ("r2/a", 2)])
  put(edit tree, "gone", "r1/a#4")
  put(edit tree, "old", "r1/a#0")
  put(edit tree, "elsewhere", "r2/a#0", priority: 9)
  put(edit tree, "least", "r1/a#3", priority: Int.min_value())
  put(edit tree, "large", "r2/a#1 r1/a#1")
  put(edit tree, "most", "r1#0", priority: Int.max_value())
  put(edit tree, "new", "r1/a#2")
  expect tree.close(["r1"]) == ["most", "large", "gone", "old", "new", "least"]

  tree.release("gone")
  expect tree.close(["r1"]) == ["most", "large", "old", "new", "least"]
  expect tree.close(["r1", "a"]) == ["large", "old", "new", "least"]
}

test "a leaving group makes room only by its open places" {
  var tree = racks([("r1/a", 2), ("r1/b", 2), ("r2/c", 2)])
  put(edit tree, "low", "r1/a#0 r1/a#1", priority: 1)
  put(edit tree, "wide", "r1/b#0 r2/c#0", priority: 1)
  put(edit tree, "mid", "r1/b#1 r2/c#1", priority: 2)
  tree.close(["r1", "a"])

  expect tree.place(request_for("new", 2, 5, :within("host"))) == :would_displace(["mid", "wide"])
  expect tree.place(request_for("new", 3, 5, :within("rack"))) == :no_room
}

test "a leaving group's members on closed places count as lost" {
  var tree = racks([("r1/a", 2), ("r1/b", 1), ("r2/c", 2)])
  put(edit tree, "three", "r1/a#0 r1/a#1 r1/b#0")
  put(edit tree, "two", "r2/c#0 r2/c#1")
  tree.close(["r1", "a"])

  expect tree.place(request_for("new", 1, 5, :within("host"))) == :would_displace(["two"])
}

test "closed places make a branch no less snug" {
  var tree = racks([("r1/a", 2), ("r1/b", 2), ("r2/c", 2), ("r2/d", 1), ("r2/e", 2)])
  tree.close(["r2", "e"])
  expect seat(edit tree, request_for("new", 3)) == "r2/c#0 r2/c#1 r2/d#0"
}

test "a location that's closed while it has no places gets closed ones" {
  var tree = racks([("r1/a", 2)])
  tree.close(["r1"])
  tree.add(["r1"], Size.largest() - 2)
  expect tree.place(request_for("new", 1)) == :no_room

  tree.reopen(["r1"])
  expect tree.room([]) == Size.largest()
}
