// A proposal prefers a narrower branch than its spread asks for, but only where that costs no more.

import placement { Request, Tree }
import random
import ./helpers { path_of, put, racks, request_for, seat }

// Expects this proposal and follows it. Returns the path of the branch that the group then gets.
fn follow(edit tree: Tree, request: Request, names: List<Text>) -> Text {
  expect tree.place(request) == :would_displace(names)
  for name in names { tree.release(name) }
  :placed(placement) = tree.place(request) else panic("{request.name} wasn't placed")
  placement.branch.join("/")
}

fn pair_and_singles(pair_priority: Int) -> Tree {
  var tree = racks([("r1/a", 2), ("r1/b", 2), ("r2/c", 2)])
  put(edit tree, "pair", "r1/a#0 r1/a#1", pair_priority)
  put(edit tree, "s1", "r1/b#0")
  put(edit tree, "s2", "r2/c#0")
  put(edit tree, "s3", "r1/b#1")
  put(edit tree, "s4", "r2/c#1")
  tree
}

test "a request that may go anywhere clears one host, if that loses no more members" {
  var tree = pair_and_singles(pair_priority: 1)
  expect follow(edit tree, request_for("new", 2, 5), ["pair"]) == "r1/a"
}

test "it clears the first of the hosts that have the lowest priority" {
  var tree = pair_and_singles(pair_priority: 2)
  expect follow(edit tree, request_for("new", 2, 5), ["s1", "s3"]) == "r1/b"
}

test "a narrower branch isn't worth one more member" {
  var tree = pair_and_singles(pair_priority: 1)
  for name in ["s3", "s4"] { tree.release(name) }

  var other = copy tree
  expect follow(edit tree, request_for("new", 3, 5), ["s2"]) == ""
  expect seat(edit other, request_for("new", 2, 5)) == "r1/b#1 r2/c#1"
}

test "nor a higher priority" {
  var tree = racks([("r1/a", 2), ("r1/b", 1), ("r1/c", 1)])
  put(edit tree, "pair", "r1/a#0 r1/a#1", priority: 2)
  put(edit tree, "s1", "r1/b#0")
  put(edit tree, "s2", "r1/c#0")
  expect follow(edit tree, request_for("new", 2, 5), ["s1", "s2"]) == "r1"
}

test "but it's worth more groups" {
  var tree = racks([("r1/a", 1), ("r1/b", 1), ("r2/c", 2)])
  put(edit tree, "pair", "r1/a#0 r1/b#0")
  put(edit tree, "s1", "r2/c#0")
  put(edit tree, "s2", "r2/c#1")
  expect follow(edit tree, request_for("new", 2, 5, :within("rack")), ["s1", "s2"]) == "r2/c"
}

test "a request within a rack clears one host, and not a place on each of two" {
  var tree = racks([("r1/a", 2), ("r1/b", 2)])
  for age, place in ["r1/a#0", "r1/b#0", "r1/a#1", "r1/b#1"] { put(edit tree, "s{age}", place) }
  expect follow(edit tree, request_for("new", 2, 5, :within("rack")), ["s0", "s2"]) == "r1/a"
}

test "a group on the narrower branch's list stays if the rest make room within the spread" {
  var tree = racks([("r1/a", 5), ("r1/b", 2), ("r2/c", 2)])
  put(edit tree, "g0", "r1/a#3 r1/b#1", priority: 2)
  put(edit tree, "g1", "r1/b#0 r2/c#0")
  put(edit tree, "g2", "r1/a#0 r1/a#2 r1/a#4 r2/c#1")
  put(edit tree, "g3", "r1/a#1", priority: 2)
  expect follow(edit tree, request_for("new", 5, 5, :within("rack")), ["g0", "g2"]) == "r1"
}

// Returns a full tree. Each group is given with how many members it has in each location.
fn full_of(groups: [(Text, List<(Text, Int)>)]) -> Tree {
  var used = Map<Text, Int>(), tree = racks([])
  for (_, stakes) in groups {
    for (path, members) in stakes { used.get_or_insert(path, 0) += members }
  }

  for path, places in used { tree.add(path_of(path), places) }
  for (name, stakes) in groups {
    var places = List<Text>()
    for (path, members) in stakes {
      used[path] -= members
      places.append(List.filled_by(members, member => "{path}#{used[path] + member}"))
    }

    put(edit tree, name, places.join(" "))
  }

  tree
}

test "lists are compared before their groups get a last chance to stay" {
  var tree = full_of([
    ("a", [("r1", 8), ("r2", 8)]),
    ("b", [("r2", 7), ("r4", 8)]),
    ("c", [("r2", 7), ("r5", 8)]),
    ("d", [("r1", 1), ("r2", 2)]),
    ("e", [("r1", 1)]),
  ])

  // The list of r1 loses 20 members. Then "e" stays, since the other 19 make room in r2.
  request = request_for("new", 10, 5, :within("rack"))
  expect tree.place(request) == :would_displace(["a", "d"])

  // A host whose list loses 20 ties with r1, so it's chosen.
  tree.add(["r3", "h"], 20)
  seat(edit tree, request_for("twenty", 20, priority: 1))
  expect tree.place(request) == :would_displace(["twenty"])
}

test "on 8 full racks, a request for 32 anywhere is proposed the same as one within a rack" {
  var rng = random.new(each(0..10)), tree = racks([])
  for host in 0..64 { tree.add(["r{host / 8}", "h{host}"], 8) }
  while tree.room([]) > 0 {
    size = min(1 + rng.below(8), tree.room([]))
    seat(edit tree, request_for("job {tree.room([])}", size, priority: 1))
  }

  :would_displace(names) =
    tree.place(request_for("new", 32, 5, :within("rack"))) else panic("no proposal")
  expect follow(edit tree, request_for("new", 32, 5), names) != ""
}
