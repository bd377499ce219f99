import placement { Group, Tree }
import ./helpers { at, put, racks, request_for, seat }

// Fills hosts in order, each with groups that are given by name, size and priority.
fn full_hosts(hosts: [List<(Text, Int, Int)>]) -> Tree {
  var tree = racks([])
  for host, groups in hosts {
    tree.add(["r1", "h{host}"], groups.sum(((_, size, _)) => size))
    for (name, size, priority) in groups { seat(edit tree, request_for(name, size, priority)) }
  }

  tree
}

fn leavers(edit tree: Tree, size: Int) -> List<Text> {
  :would_displace(names) = tree.place(request_for("new", size, 5, :within("host"))) else return []
  names
}

test "a proposal changes nothing, and the group fits once it's followed" {
  var tree = full_hosts([[("low", 2, 1), ("high", 2, 7)]])
  request = request_for("new", 2, priority: 5)
  expect tree.place(request) == :would_displace(["low"])
  expect tree.place(request) == :would_displace(["low"])
  expect tree.room([]) == 0

  tree.release("low")
  expect seat(edit tree, request) == "r1/h0#0 r1/h0#1"
}

test "an equal or higher priority is never displaced" {
  var tree = full_hosts([[("low", 1, 4), ("equal", 1, 5), ("high", 1, 6)]])
  expect tree.place(request_for("new", 2, priority: 5)) == :no_room
}

test "priorities can be any Int" {
  var tree = full_hosts([[("least", 1, Int.min_value()), ("next", 1, Int.min_value() + 1)]])
  expect tree.place(request_for("new", 1, Int.max_value())) == :would_displace(["least"])
  expect tree.place(request_for("new", 1, Int.min_value())) == :no_room
  expect tree.place(request_for("new", Int.max_value(), Int.max_value())) == :no_room
}

test "nobody is displaced just to get a tighter branch" {
  var tree = racks([("r1/a", 3), ("r1/b", 1)])
  seat(edit tree, request_for("low", 2))
  expect tree.place(request_for("new", 2, 9, :within("host"))) == :would_displace(["low"])
  expect seat(edit tree, request_for("new", 2, 9, :within("rack"))) == "r1/a#2 r1/b#0"
}

test "several unimportant groups leave before one that's more important" {
  var tree =
    full_hosts([[("medium", 2, 3)], [("a", 1, 2), ("b", 5, 1)], [("c", 1, 0), ("d", 1, 0)]])
  expect leavers(edit tree, 2) == ["c", "d"]
}

test "at one priority, the branch that loses the fewest members is cleared" {
  var tree = full_hosts([[("large", 5, 1)], [("a", 1, 1), ("b", 1, 1)]])
  expect leavers(edit tree, 2) == ["a", "b"]
}

test "then the one that loses the fewest groups, and then the first" {
  var tree = full_hosts([[("a", 1, 1), ("b", 1, 1)], [("pair", 2, 1)], [("other pair", 2, 1)]])
  expect leavers(edit tree, 2) == ["pair"]
}

test "a group's members in other branches count as lost" {
  var tree = racks([("r1/a", 2), ("r1/b", 2)])
  seat(edit tree, request_for("wide", 4))
  tree.add(["r2", "a"], 3)
  seat(edit tree, request_for("narrow", 3))
  expect leavers(edit tree, 2) == ["narrow"]
}

test "in a branch, a smaller group leaves before a larger, and a newer before an older" {
  var tree = full_hosts([[("gone", 1, 1), ("older", 1, 1), ("newer", 1, 1), ("large", 2, 1)]])
  tree.release("gone")
  expect leavers(edit tree, 2) == ["newer"]
}

test "a group counts as one, whatever its size" {
  var tree = full_hosts([[("a", 2, 1), ("b", 2, 1)], [("four", 4, 1)]])
  expect leavers(edit tree, 4) == ["four"]
}

test "a branch's cost is that of the groups that wouldn't be spared" {
  // The second host would keep its pair and lose two groups, so it's no cheaper than the first.
  var tree = full_hosts([[("a", 1, 1), ("b", 1, 1)], [("c", 1, 1), ("d", 1, 1), ("pair", 2, 1)]])
  expect leavers(edit tree, 2) == ["a", "b"]
}

test "a proposal lists the higher priority first, then the larger, then the older" {
  var tree = full_hosts([[("low", 3, 0), ("older", 1, 1), ("newer", 1, 1), ("large", 2, 1)]])
  expect leavers(edit tree, 7) == ["large", "older", "newer", "low"]
}

test "groups are spared within the cheapest branch, before any other is looked at" {
  var tree = racks([("r1/a", 5), ("r1/b", 3)])
  put(edit tree, "large", "r1/a#0 r1/a#1 r1/a#2")
  put(edit tree, "wide", "r1/a#3 r1/b#0 r1/b#1")
  put(edit tree, "pair", "r1/a#4 r1/b#2")
  expect leavers(edit tree, 3) == ["large"]
}

test "one larger group leaves if the smaller ones have more members in all" {
  var tree = full_hosts([[("five", 5, 1), ("four", 4, 1), ("other four", 4, 1)]])
  expect leavers(edit tree, 5) == ["five"]
}

test "but not if they have just as many" {
  var tree = full_hosts([[("four", 4, 1), ("two", 2, 1), ("other two", 2, 1)]])
  expect leavers(edit tree, 4) == ["two", "other two"]
}

test "of several groups that would do alone, the smallest leaves, and then the newest" {
  var tree = full_hosts([[("x", 5, 1), ("y", 5, 1), ("z", 3, 1), ("w", 3, 1)]])
  expect leavers(edit tree, 4) == ["y"]

  tree = full_hosts([[("four", 4, 1), ("five", 5, 1), ("z", 3, 1), ("w", 3, 1)]])
  expect leavers(edit tree, 4) == ["four"]
}

test "the smallest is the one with the fewest members, counting those outside the branch" {
  var tree = racks([("r1/a", 15), ("r1/b", 2), ("r2/c", 2)])
  put(edit tree, "wide", "r1/a#0 r1/a#1 r1/a#2 r1/a#3 r1/b#0 r1/b#1")
  put(edit tree, "five", "r1/a#4 r1/a#5 r1/a#6 r1/a#7 r1/a#8")
  put(edit tree, "z", "r1/a#9 r1/a#10 r1/a#11 r2/c#0")
  put(edit tree, "w", "r1/a#12 r1/a#13 r1/a#14 r2/c#1")
  expect leavers(edit tree, 4) == ["five"]
}

test "the newest is still the newest after an older group is released" {
  var tree = full_hosts([[("gone", 1, 1)], [("z", 3, 1), ("w", 3, 1), ("x", 5, 1), ("y", 5, 1)]])
  tree.release("gone")
  expect leavers(edit tree, 4) == ["y"]
}

test "the free places count toward what one group's leaving would make" {
  var tree = full_hosts([[("gone", 1, 1), ("three", 3, 1), ("a", 2, 1), ("b", 2, 1)]])
  tree.release("gone")
  expect leavers(edit tree, 4) == ["three"]
}

test "branches are compared after one group has replaced a list" {
  var tree = full_hosts([[("six", 6, 1)], [("five", 5, 1), ("a", 4, 1), ("b", 4, 1)]])
  expect leavers(edit tree, 5) == ["five"]
}

// Host a has "big", a group of 100, and one member of each of `count` groups of 99. The rest of
// each of those fills another host.
fn big_among_wide(big_priority: Int, count: Int) -> Tree {
  var tree = racks([("r1/a", 100 + count)])
  seat(edit tree, request_for("big", 100, big_priority))
  for wide in 0..count {
    tree.add(["r1", "h{wide}"], 98)
    places = [at("r1/a", 100 + wide)] + List.filled_by(98, number => at("r1/h{wide}", number))
    tree.restore(Group { name: "wide {wide}", priority: 1, places })
  }

  tree
}

test "one group of 100 leaves, and not 100 groups of 99, unless it's more important" {
  var tree = big_among_wide(big_priority: 1, count: 100)
  expect leavers(edit tree, 100) == ["big"]

  tree = big_among_wide(big_priority: 2, count: 100)
  expect leavers(edit tree, 100) == List.filled_by(100, wide => "wide {wide}")
}

// These are README.md's examples.
test "there's no search for two or more groups that have fewer members" {
  var tree = full_hosts([[("four", 4, 1), ("a", 3, 1), ("b", 3, 1), ("one", 1, 1)]])
  expect leavers(edit tree, 5) == ["a", "b"]

  tree = big_among_wide(big_priority: 1, count: 101)
  expect leavers(edit tree, 101) == List.filled_by(101, wide => "wide {wide}")
}
