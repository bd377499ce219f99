// A call's work mustn't grow with the number of places that other groups hold. These tests take
// seconds. If each call passed over the taken places, they'd run far past a test's time limit.

import ./helpers { group, racks, seat }

const crowd = 150_000

test "the first place of a crowded location can change hands again and again" {
  var tree = racks([("r1/a", crowd + 1)])
  seat(edit tree, group("visitor", 1))
  seat(edit tree, group("crowd", crowd))

  for _ in 0..crowd {
    tree.release("visitor")
    expect seat(edit tree, group("visitor", 1)) == "r1/a#0"
  }
}
