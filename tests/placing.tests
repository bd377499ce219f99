import placement { Place, Placement, Tree }
import ./helpers { racks, request_for, seat }

test "a group goes in the snuggest host that holds it" {
  var tree = racks([("r1/a", 8), ("r1/b", 1), ("r2/a", 3)])
  expect tree.place(request_for("job", 2)) == :placed(Placement {
    branch: ["r2", "a"],
    places: [
      Place { location: ["r2", "a"], number: 0 },
      Place { location: ["r2", "a"], number: 1 },
    ],
  })

  expect tree.room(["r2"]) == 1 and tree.room([]) == 10
}

test "a group only spreads as far as it has to" {
  var tree = racks([("r1/a", 2), ("r1/b", 1), ("r2/a", 2), ("r2/b", 2), ("r3/a", 2)])
  expect seat(edit tree, request_for("one rack", 3)) == "r1/a#0 r1/a#1 r1/b#0"
  expect seat(edit tree, request_for("two racks", 5)) == "r2/a#0 r2/a#1 r2/b#0 r2/b#1 r3/a#0"
}

test "the snuggest rack is chosen, even if its free places are the most scattered" {
  var tree = racks([("r1/a", 1), ("r1/b", 1), ("r1/c", 1), ("r1/d", 1), ("r2/e", 2), ("r2/f", 3)])
  expect seat(edit tree, request_for("job", 4, spread: :within("rack")))
    == "r1/a#0 r1/b#0 r1/c#0 r1/d#0"
}

test "with no racks, a group fills the roomiest hosts, and the rest go in the snuggest" {
  var tree = Tree.new(["host"])
  for (host, places) in [("a", 3), ("b", 8), ("c", 8), ("d", 5), ("e", 4)] {
    tree.add([host], places)
  }

  all_of_b = "b#0 b#1 b#2 b#3 b#4 b#5 b#6 b#7"
  all_of_c = "c#0 c#1 c#2 c#3 c#4 c#5 c#6 c#7"
  expect seat(edit tree, request_for("job", 20)) == "{all_of_b} {all_of_c} e#0 e#1 e#2 e#3"

  tree.release("job")
  expect seat(edit tree, request_for("job", 9)) == "{all_of_b} a#0"
}

test "among many hosts, a group takes the tree's own places, and then as few hosts as it can" {
  var tree = Tree.new(["host"])
  tree.add([], 2)
  for host in 0..70 {
    tree.add(["h{host}"], if host == 40 { 3 } else if host == 69 { 1 } else { 2 })
  }

  var other = copy tree
  expect seat(edit tree, request_for("job", 8)) == "#0 #1 h40#0 h40#1 h40#2 h0#0 h0#1 h69#0"
  expect seat(edit other, request_for("job", 4)) == "#0 #1 h0#0 h0#1"
}

test "a group that doesn't fit within its spread gets nothing" {
  var tree = racks([("r1/a", 2), ("r1/b", 2), ("r2/a", 2)])
  expect tree.place(request_for("job", 3, spread: :within("host"))) == :no_room
  expect tree.place(request_for("job", 5, spread: :within("rack"))) == :no_room
  expect tree.place(request_for("job", each(7, Int.max_value()))) == :no_room
  expect tree.room([]) == 6
}

test "places that are in no host don't serve a group that needs one" {
  var tree = racks([("r1", 4), ("r1/a", 1)])
  expect tree.place(request_for("job", 2, spread: :within("host"))) == :no_room
  expect seat(edit tree, request_for("job", 2, spread: :within("rack"))) == "r1#0 r1#1"
}

test "a released group's places and name can be used again" {
  var tree = racks([("r1/a", 4)])
  seat(edit tree, request_for("first", 2))
  seat(edit tree, request_for("second", 1))
  tree.release("first")

  expect tree.release("first") fails :unknown_group("first")
  expect seat(edit tree, request_for("first", 3)) == "r1/a#0 r1/a#1 r1/a#3"
}

test "a bad request is refused" {
  var tree = racks([("r1/a", 4)])
  seat(edit tree, request_for("job", 1))

  expect tree.place(request_for("job", 1)) fails :duplicate_group("job")
  expect tree.place(request_for("empty", each(0, -1, Int.min_value()))) fails :no_members("empty")
  expect tree.place(request_for("lost", 1, spread: :within("row"))) fails :unknown_level("row")
  expect tree.room([]) == 3
}

test "the names of groups, locations and levels are compared exactly" {
  var tree = racks([("r1/a", 2)])
  expect seat(edit tree, request_for("job", 1)) == "r1/a#0"
  expect seat(edit tree, request_for("Job", 1)) == "r1/a#1"

  expect tree.release("JOB") fails :unknown_group("JOB")
  expect tree.room(["R1"]) fails :unknown_location(["R1"])
  expect tree.place(request_for("new", 1, spread: :within("Host"))) fails :unknown_level("Host")
}

test "a tree needs neither places nor levels" {
  var tree = Tree.new([])
  expect tree.place(request_for("job", 1)) == :no_room

  tree.add([], 2)
  expect seat(edit tree, request_for("job", 2)) == "#0 #1"
}
