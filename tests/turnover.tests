// A call's work mustn't grow with the number of places that other groups hold. These tests take
// seconds. If each call passed over the taken places, they'd run far past a test's time limit.

import placement { Group }
import random
import ./helpers { at, racks, request_for, seat, shown }

const crowd = 150_000

test "the first place of a crowded location can change hands again and again" {
  var tree = racks([("r1/a", crowd + 1)])
  seat(edit tree, request_for("visitor", 1))
  seat(edit tree, request_for("crowd", crowd))

  for _ in 0..crowd {
    tree.release("visitor")
    expect seat(edit tree, request_for("visitor", 1)) == "r1/a#0"
  }
}

// The crowd stays put. The few other places are anywhere among its own.
test "any comings and goings in a crowded location are quick, and get the lowest numbers" {
  var rng = random.new(each(0..4)), tree = racks([("r1/a", 2 * crowd)])
  var free = Set.of(List.filled_by(8, _ => rng.below(2 * crowd))).keys(), visitors = List<Group>()
  others = List.filled_by(2 * crowd, number => number).filter(number => not free.has(number))
  tree.restore(Group {
    name: "crowd",
    priority: 0,
    places: others.map(number => at("r1/a", number)),
  })

  for step in 0..crowd {
    name = "visitor {step}"
    if rng.below(8) >= free.size {
      leaver = visitors.swap_remove(rng.below(visitors.size))
      tree.release(leaver.name)
      free.append(leaver.places.map(place => place.number))
      continue
    }

    is_restored = rng.below(2) == 0
    if is_restored { rng.shuffle(edit free) } else { free.sort() }
    places = free.first_items(1 + rng.below(2)).map(number => at("r1/a", number))
    free.remove_range(0, places.size)

    visitor = Group { name, priority: 0, places }
    if is_restored {
      tree.restore(visitor)
    } else {
      expect seat(edit tree, request_for(name, places.size)) == shown(places)
    }

    visitors.push(visitor)
  }
}
