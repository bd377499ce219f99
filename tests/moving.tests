import placement { Spread, Tree }
import ./helpers { places_of, put, racks, where_placed }

// Moves a group that has to fit.
fn moved(edit tree: Tree, name: Str, spread: Spread = :anywhere) -> Text {
  outcome = tree.move(name, spread)
  where_placed(tree, name, outcome)
}

test "members on open places stay, though another rack would be an exact fit" {
  var tree = racks([("r1/a", 2), ("r1/b", 2), ("r1/c", 3), ("r2/d", 2), ("r2/e", 2)])
  put(edit tree, "job", "r1/a#0 r1/a#1 r1/b#0 r1/b#1")
  tree.close(["r1", "a"])

  for _ in 0..2 {
    expect moved(edit tree, "job", :within("rack")) == "r1: r1/c#0 r1/c#1 r1/b#0 r1/b#1"
    expect tree.room(["r1"]) == 1 and tree.room([]) == 5
  }

  tree.reopen(["r1", "a"])
  expect tree.room(["r1", "a"]) == 2
}

test "every member moves if that gets the group into one rack" {
  var tree = racks([("r1/a", 2), ("r1/b", 2), ("r2/c", 3), ("r2/d", 3)])
  put(edit tree, "job", "r1/a#0 r1/a#1 r1/b#0 r1/b#1")
  tree.close(["r1", "a"])

  expect moved(edit tree, "job") == "r2: r2/c#0 r2/c#1 r2/c#2 r2/d#0"
  expect tree.room(["r1"]) == 2
}

test "the members that move take the branch's own places first, in their order" {
  var tree = racks([("r1", 1), ("r1/a", 2), ("r1/b", 2)])
  put(edit tree, "job", "r1/a#0 r1/a#1 r1/b#0")
  tree.close(["r1", "a"])
  expect moved(edit tree, "job", :within("rack")) == "r1: r1#0 r1/b#1 r1/b#0"
}

test "a move spreads a group over several racks only if it may go anywhere" {
  var tree = racks([("r1/a", 3), ("r2/b", 1), ("r3/c", 2)])
  put(edit tree, "job", "r1/a#0 r1/a#1 r1/a#2")
  tree.close(["r1", "a"])

  expect tree.move("job", :within("rack")) == :no_room
  expect moved(edit tree, "job") == ": r3/c#0 r3/c#1 r2/b#0"
}

test "a group that can't move keeps its places, and is told who would have to leave" {
  var tree = racks([("r1/a", 2), ("r1/b", 2), ("r1/c", 2)])
  put(edit tree, "job", "r1/a#0 r1/a#1 r1/b#0 r1/b#1", priority: 5)
  put(edit tree, "low", "r1/c#0", priority: 1)
  put(edit tree, "peer", "r1/c#1", priority: 5)
  tree.close(["r1", "a"])
  expect tree.move("job", :within("rack")) == :no_room

  tree.release("peer")
  expect tree.move("job", :within("rack")) == :would_displace(["low"])
  expect places_of(tree, "job") == "r1/a#0 r1/a#1 r1/b#0 r1/b#1"

  tree.release("low")
  expect moved(edit tree, "job", :within("rack")) == "r1: r1/c#0 r1/c#1 r1/b#0 r1/b#1"
}

test "a group with no closed places moves to a narrower level, and keeps its age" {
  var tree = racks([("r1/a", 3), ("r1/b", 2), ("r2/c", 2)])
  put(edit tree, "job", "r1/b#1 r1/a#2", priority: 5)
  put(edit tree, "late", "r2/c#0", priority: 5)

  expect moved(edit tree, "job") == "r1/b: r1/b#1 r1/b#0"
  expect tree.groups().map(group => (group.name, group.priority)) == [("job", 5), ("late", 5)]

  expect tree.close([]) == ["job", "late"]
  expect tree.move("job", :anywhere) == :no_room
  expect tree.move("ghost", :anywhere) fails :unknown_group("ghost")
  expect tree.move("job", :within("row")) fails :unknown_level("row")
}

test "of branches where it has as many places, a group takes the snuggest, and then the first" {
  var tree = racks([("r1/a", 2), ("r1/b", 3), ("r1/c", 2), ("r1/d", 2)])
  put(edit tree, "job", "r1/a#0 r1/a#1")
  tree.close(["r1", "a"])
  expect moved(edit tree, "job") == "r1/c: r1/c#0 r1/c#1"
}

test "a group can move in a tree with the most places that it can count" {
  var tree = racks([("r1/a", Size.largest() - 1), ("r2/b", 1)])
  put(edit tree, "job", "r2/b#0 r1/a#7")
  expect moved(edit tree, "job") == "r1/a: r1/a#0 r1/a#7"
  expect tree.room([]) == Size.largest() - 2
}
