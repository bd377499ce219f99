// Times 20,000 hosts that are in no racks. Placing or moving a group there should take at most
// about four times as long as with zones and racks, whatever the sizes of the group and the hosts.

import placement { Request, Tree }
import random
import ./cluster { host_path, levels }

const hosts = 20_000
const ratio_limit = 4

// The same hosts, with and without racks.
type Twins { racked: Tree, flat: Tree }

fn Twins.new(places: [Int]) -> Twins {
  var racked = Tree.new(levels), flat = Tree.new(["host"])
  for host, count in places {
    path = host_path(host)
    racked.add(path, count)
    flat.add(path.last_items(1), count)
  }

  Twins { racked, flat }
}

// Each time is the best of several, taken in turns, since the machine may be busy.
fn Twins.compare<E>(
  edit self,
  label: Str,
  tries: Int,
  time: fn(edit Tree) -> Duration fails E,
) -> Bool fails E {
  var with_racks = 1h, without = 1h
  for _ in 0..tries {
    with_racks = min(with_racks, time(edit @racked))
    without = min(without, time(edit @flat))
  }

  Console.print("  {label}: {with_racks} with racks, and {without} without")

  // Times are in whole microseconds, and a request that finds an exact fit can read as 0.
  without <= (with_racks + 1us) * ratio_limit
}

fn seat(edit tree: Tree, name: Str, size: Int) {
  request = Request { name, size, priority: 0, spread: :anywhere }
  if tree.place(request) is not :placed(_) { panic("{name} had no room") }
}

fn time_filling(empty: Tree) -> Duration {
  var tree = copy empty
  start = Clock.monotonic()
  for count in 0..hosts / 2 { seat(edit tree, "job {count}", 16) }
  Clock.monotonic() - start
}

fn time_placing(edit tree: Tree, size: Int) -> Duration {
  start = Clock.monotonic()
  seat(edit tree, "job", size)
  elapsed = Clock.monotonic() - start

  tree.release("job")
  elapsed
}

// Moves a group off one of its hosts.
fn time_moving(edit tree: Tree, size: Int) -> Duration {
  seat(edit tree, "job", size)
  host = tree.group("job")?.places[0].location else never
  tree.close(host)

  start = Clock.monotonic()
  if tree.move("job", :anywhere) is not :placed(_) { panic("the group didn't move") }
  elapsed = Clock.monotonic() - start

  tree.reopen(host)
  tree.release("job")
  elapsed
}

fn main() {
  var rng = random.new(1), verdicts = List<Bool>()
  shapes: List<(Text, List<Int>)> = [
    ("8 places", List.filled(hosts, 8)),
    ("0 to 8 places, at random", List.filled_by(hosts, _ => rng.below(9))),
    ("1 to 8 places, smallest first", List.filled_by(hosts, host => 1 + host * 8 / hosts)),
    ("0 to 128 places, at random", List.filled_by(hosts, _ => rng.below(129))),
  ]

  for (shape, places) in shapes {
    Console.print("Hosts have {shape}")
    var twins = Twins(places)

    // The largest group needs thousands of hosts, so it can't afford a search for each.
    for size in [9, 16, 200, 3000, 60_000] {
      verdicts.push(twins.compare("place {size}", 20, (edit tree) => time_placing(edit tree, size)))
      verdicts.push(twins.compare("move {size}", 10, (edit tree) => time_moving(edit tree, size)))
    }
  }

  Console.print("Hosts of 8 places are filled with groups of 16")
  var empty = Twins(List.filled(hosts, 8))
  verdicts.push(empty.compare("fill", 3, (edit tree) => time_filling(tree)))
  if verdicts.has(false) { panic("a call was slow without racks") }
}
