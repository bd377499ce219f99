import placement { Group }
import ./helpers { at, put, racks, request_for, seat }

test "groups can be looked up, and are listed oldest first" {
  var tree = racks([("r1/a", 4)])
  for name in ["c", "b", "d", "a"] { seat(edit tree, request_for(name, 1, priority: 3)) }
  tree.release("c")

  expect tree.group("b") == Group { name: "b", priority: 3, places: [at("r1/a", 1)] }
  expect tree.group("c") is none
  expect tree.groups().map(each => each.name) == ["b", "d", "a"]
}

test "a restored group holds its places until it's displaced" {
  var tree = racks([("r1/a", 3), ("r2/a", 1)])
  running = Group { name: "running", priority: 1, places: [at("r2/a", 0), at("r1/a", 1)] }
  tree.restore(running)

  expect tree.group("running") == running
  expect tree.place(request_for("large", 3, priority: 2)) == :would_displace(["running"])
  expect seat(edit tree, request_for("small", 2)) == "r1/a#0 r1/a#2"
}

test "a restored group counts as new" {
  var tree = racks([("r1/a", 2)])
  for name in ["x", "y"] { seat(edit tree, request_for(name, 1, priority: 1)) }
  request = request_for("new", 1, priority: 5)
  expect tree.place(request) == :would_displace(["y"])

  tree.release("x")
  put(edit tree, "x", "r1/a#0", priority: 1)
  expect tree.place(request) == :would_displace(["x"])
  expect tree.groups().map(held => held.name) == ["y", "x"]
}

test "a restart can close its locations before it restores the groups that are on them" {
  hosts: List<(Text, Int)> = [("r1/a", 3), ("r1/b", 2), ("r2/c", 2)]
  var tree = racks(hosts), restarted = racks(hosts)
  put(edit tree, "split", "r1/a#1 r1/b#0")
  put(edit tree, "far", "r2/c#1")
  tree.close(["r1", "a"])
  tree.close(["r2"])

  for path in tree.closed_locations() { restarted.close(path) }
  for held in tree.groups() { restarted.restore(held) }
  expect restarted.groups() == tree.groups()
  expect restarted.closed_locations() == tree.closed_locations() and restarted.room([]) == 1

  restarted.reopen(["r1", "a"])
  expect seat(edit restarted, request_for("new", 2)) == "r1/a#0 r1/a#2"
}

test "a group with one bad place gets none of them" {
  var tree = racks([("r1/a", 3)])
  seat(edit tree, request_for("first", 1))
  good = at("r1/a", 1)

  missing = each(at("r1/a", 3), at("r1/a", -1), at("r1", 0), at("r9/a", 0))
  expect tree.restore(Group {
    name: "new",
    priority: 0,
    places: [good, missing],
  }) fails :unknown_place(missing)

  taken = each(at("r1/a", 0), good)
  expect tree.restore(Group { name: "new", priority: 0, places: [good, taken] }) fails :place_taken(
    taken
  )

  expect tree.restore(Group { name: "new", priority: 0, places: [] }) fails :no_members("new")
  expect tree.restore(Group { name: "first", priority: 0, places: [good] }) fails :duplicate_group(
    "first"
  )
  expect tree.room([]) == 2 and tree.groups().size == 1
}

test "the last place of a huge location can be restored" {
  var tree = racks([("r1/a", Size.largest())])
  tree.restore(Group { name: "last", priority: 0, places: [at("r1/a", Size.largest() - 1)] })
  expect seat(edit tree, request_for("first", 1)) == "r1/a#0"
}

test "a tree with the most places that it can count still displaces and releases" {
  var tree = racks([("r1/a", Size.largest() - 1), ("r2/a", 1)])
  tree.restore(Group { name: "low", priority: 0, places: [at("r1/a", 7), at("r2/a", 0)] })
  expect tree.place(request_for("all", Size.largest(), priority: 1)) == :would_displace(["low"])
  expect tree.place(request_for("all", Size.largest(), 1, :within("rack"))) == :no_room

  tree.release("low")
  expect tree.room([]) == Size.largest()
}
