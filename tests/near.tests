import placement { Request, Tree }
import ./helpers { path_of, places_of, put, racks, request_for, seat, tree_of, where_placed }

// Tries a request that has to fit on a copy of the tree.
fn tried(tree: Tree, request: Request, near: [Text]) -> Text {
  var trial = copy tree
  outcome = trial.place(request, near)
  where_placed(trial, request.name, outcome)
}

fn zones(locations: [(Text, Int)]) -> Tree { tree_of(["zone", "rack", "host"], locations) }

fn pair(name: Str = "job", priority: Int = 0) -> Request {
  request_for(name, 2, priority, :within("host"))
}

test "a near host beats a snugger one further off" {
  var tree = racks([("r1/a", 4), ("r2/b", 2)])
  expect tried(tree, pair(), ["r1", "a"]) == "r1/a: r1/a#0 r1/a#1"
  expect seat(edit tree, pair()) == "r2/b#0 r2/b#1"
}

test "a group gets the snuggest branch in the first location around that has room" {
  tree = racks([("r1/a", 1), ("r1/b", 4), ("r1/c", 3), ("r2/d", 2)])
  expect tried(tree, request_for("job", 2), ["r1", "a"]) == "r1/c: r1/c#0 r1/c#1"
  expect tried(tree, request_for("job", 2), ["r1"]) == "r1/c: r1/c#0 r1/c#1"
  expect tried(tree, request_for("job", 2), []) == "r2/d: r2/d#0 r2/d#1"
}

test "a near rack beats an exact fit, and is divided as usual" {
  var tree = racks([("r1/a", 2), ("r1/b", 3), ("r2/c", 2), ("r2/d", 2)])
  expect tried(tree, request_for("job", 4), ["r1", "a"]) == "r1: r1/b#0 r1/b#1 r1/b#2 r1/a#0"
  expect tree.place(request_for("job", 4, spread: :within("host")), near: ["r1", "a"]) == :no_room
}

test "a wish has no say in how a group is divided" {
  tree = racks([("r1/a", 2), ("r2/b", 3), ("r3/c", 2)])
  expect tried(tree, request_for("job", 5), ["r3", "c"]) == ": r2/b#0 r2/b#1 r2/b#2 r1/a#0 r1/a#1"
}

test "I may name a closed location, but its places aren't room" {
  var tree = zones([("z1/r1/a", 2), ("z1/r2/b", 4), ("z2/r3/c", 2)])
  tree.close(["z1", "r1"])
  expect tree.place(pair("first"), near: ["z1", "r1", "a"]) is :placed(_)
  expect places_of(tree, "first") == "z1/r2/b#0 z1/r2/b#1"

  tree.reopen(["z1", "r1"])
  expect tried(tree, pair("second"), ["z1", "r1", "a"]) == "z1/r1/a: z1/r1/a#0 z1/r1/a#1"
}

test "nobody is displaced to bring a group nearer" {
  var tree = racks([("r1/a", 2), ("r2/b", 2)])
  put(edit tree, "low", "r1/a#0 r1/a#1", priority: 1)
  expect tried(tree, pair(priority: 5), ["r1", "a"]) == "r2/b: r2/b#0 r2/b#1"

  put(edit tree, "lowest", "r2/b#0 r2/b#1", priority: 0)
  before = tree.groups()
  expect tree.place(pair(priority: 5), near: ["r1", "a"]) == :would_displace(["lowest"])
  expect tree.groups() == before
}

test "a location whose room isn't within the spread is passed over" {
  tree = racks([("r1/a", 1), ("r1/b", 1), ("r2/c", 3), ("r3/d", 2)])
  expect tried(tree, pair(), ["r1"]) == "r3/d: r3/d#0 r3/d#1"
}

test "an unknown location fails even if the group wouldn't fit, but other faults come first" {
  var tree = racks([("r1/a", 1), ("r1/b", 1), ("r2/c", 3), ("r3/d", 2)])
  request = request_for("job", each(2, 50), spread: :within("host"))
  unknown = path_of(each("r9", "r1/c", "r1/a/x"))
  expect tree.place(request, near: unknown) fails :unknown_location(unknown)
  expect tree.groups().is_empty() and tree.room([]) == 7

  expect tree.place(request_for("job", 0), near: unknown) fails :no_members("job")
  expect tree.place(
    request_for("job", 2, spread: :within("row")),
    near: unknown,
  ) fails :unknown_level("row")
  seat(edit tree, pair())
  expect tree.place(request, near: unknown) fails :duplicate_group("job")
}

test "a move doesn't remember the wish" {
  var tree = racks([("r1/a", 2), ("r1/b", 3), ("r2/c", 2)])
  expect tree.place(pair(), near: ["r1", "a"]) is :placed(_)
  expect places_of(tree, "job") == "r1/a#0 r1/a#1"

  tree.close(["r1", "a"])
  expect tree.move("job", :within("host")) is :placed(_)
  expect places_of(tree, "job") == "r2/c#0 r2/c#1"
}

test "a group isn't spread over a near rack when one host could hold it" {
  var tree = zones([("z1/r1/a", 2), ("z1/r1/b", 2), ("z2/r3/d", 4)])
  request = request_for("job", 4, spread: each(:anywhere, :within("rack")))
  expect tried(tree, request, ["z1", "r1", "a"]).starts_with("z2/r3/d: ")

  // The wish still chooses among the hosts.
  tree.add(["z1", "r2", "c"], 5)
  expect tried(tree, request, ["z1", "r1", "a"]).starts_with("z1/r2/c: ")
}

test "a floor's loose desks lose to a far room, unless they have a room of their own" {
  (desks, expected) =
    each(("hq/f1", "annex/f9/store: annex/f9/store#0"), ("hq/f1/open", "hq/f1/open: hq/f1/open#0"))

  tree = tree_of(["building", "floor", "room"], [(desks, 50), ("annex/f9/store", 1)])
  expect tried(tree, request_for("person", 1), ["hq", "f1"]) == expected
}

test "of equally near and snug hosts, the one added first is chosen, whatever its rack" {
  tree = zones([("z2/r3/d", 2), ("z1/r1/a", 1), ("z1/r2/b", 3), ("z1/r1/c", 3)])
  expect tried(tree, pair(), ["z1"]) == "z1/r2/b: z1/r2/b#0 z1/r2/b#1"
}
