import ./layout { root }

fn space_with(hosts: [(Text, Text, Size)]) -> Space {
  // Tree.add refuses to give a location places twice, and `furnish` relies on that.
  require Set.of(hosts.map(((rack, host, _)) => (rack, host))).size == hosts.size

  var space = Space.new(2)
  for (rack, host, places) in hosts {
    id = space.find_or_add([rack, host])
    space.furnish(id, places)
  }

  space
}

test "a narrower level beats a snugger branch on a wider one" {
  space = space_with([("r1", "a", 2), ("r1", "b", 2), ("r2", "a", 9), ("r2", "b", 7)])
  expect tightest_branch(space, 4, 0) == space.layout.find(["r2", "b"])
  expect tightest_branch(space, 10, 0) == space.layout.find(["r2"])
  expect tightest_branch(space, 17, 0) == root
  expect tightest_branch(space, 17, 1) is none and tightest_branch(space, 21, 0) is none
}

test "the first of two equally snug branches is chosen" {
  expect snuggest([9, 1, 5, 5], [0, 1, 2, 3], each(4, 5)) == 2
}
