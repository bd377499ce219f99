import random

test "the roomiest parts are filled, and the rest go in the snuggest" {
  expect share_out([3, 8, 2, 6, 1], [0, 1, 2, 3, 4], 16)
    == [Share { part: 1, count: 8 }, Share { part: 3, count: 6 }, Share { part: 2, count: 2 }]
}

// There are too few parts here for `share_out` to make a shortlist of its own.
test "a shortlist has every part that a group would have been given" {
  var rng = random.new(each(0..4))
  for _ in 0..100 {
    largest = 1 + rng.below(12)
    room = List.filled_by(1 + rng.below(30), _ => Size(rng.below(largest + 1)))
    parts = List.filled_by(room.size, part => Size(part))
    for count in 1..=room.sum() {
      expect share_out(room, shortlist(room, parts, count), count) == share_out(room, parts, count)
    }
  }
}

test "a location's own places go before those of its parts" {
  var space = Space.new(2)
  for host in ["a", "b"] {
    id = space.find_or_add(["r1", host])
    space.furnish(id, 2)
  }

  rack = space.find_or_add(["r1"])
  space.furnish(rack, 1)

  spots = pick_spots(space, rack, 3)
  expect spots.map(spot => (space.layout.locations[spot.location].path.join("/"), spot.number))
    == [("r1", 0), ("r1/a", 0), ("r1/a", 1)]
}
