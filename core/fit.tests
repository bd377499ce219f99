import random
import ./layout { root }

fn space_with(hosts: [(Text, Text, Size)]) -> Space {
  // Tree.add refuses to give a location places twice, and `furnish` relies on that.
  require Set.of(hosts.map(((rack, host, _)) => (rack, host))).size == hosts.size

  var space = Space.new(2)
  for (rack, host, places) in hosts {
    id = space.find_or_add([rack, host])
    space.furnish(id, places)
  }

  space
}

test "a narrower level beats a snugger branch on a wider one" {
  space = space_with([("r1", "a", 2), ("r1", "b", 2), ("r2", "a", 9), ("r2", "b", 7)])
  expect tightest_branch(space, 4, 0) == space.layout.find(["r2", "b"])
  expect tightest_branch(space, 10, 0) == space.layout.find(["r2"])
  expect tightest_branch(space, 17, 0) == root
  expect tightest_branch(space, 17, 1) is none and tightest_branch(space, 21, 0) is none
}

test "the first of two equally snug branches is chosen" {
  expect snuggest([9, 1, 5, 5], [0, 1, 2, 3], each(4, 5)) == 2
}

test "the roomiest parts are filled, and the rest go in the snuggest" {
  expect share_out([3, 8, 2, 6, 1], [0, 1, 2, 3, 4], 16)
    == [Share { part: 1, count: 8 }, Share { part: 3, count: 6 }, Share { part: 2, count: 2 }]
}

// There are too few parts here for `share_out` to make a shortlist of its own.
test "a shortlist has every part that a group would have been given" {
  var rng = random.new(each(0..4))
  for _ in 0..100 {
    largest = 1 + rng.below(12)
    room = List.filled_by(1 + rng.below(30), _ => Size(rng.below(largest + 1)))
    parts = List.filled_by(room.size, part => Size(part))
    for count in 1..=room.sum() {
      expect share_out(room, shortlist(room, parts, count), count) == share_out(room, parts, count)
    }
  }
}

test "a location's own places go before those of its parts" {
  var space = space_with([("r1", "a", 2), ("r1", "b", 2)])
  rack = space.find_or_add(["r1"])
  space.furnish(rack, 1)

  spots = pick_spots(space, rack, 3)
  expect spots.map(spot => (space.layout.locations[spot.location].path.join("/"), spot.number))
    == [("r1", 0), ("r1/a", 0), ("r1/a", 1)]
}
