// Times 20,000 hosts that are in no racks. Filling them should take at most about four times as
// long as with zones and racks.

import placement { Request, Tree }

const hosts = 20_000
const ratio_limit = 4

fn time_filling(empty: Tree) -> Duration {
  var tree = copy empty
  start = Clock.monotonic()
  for count in 0..hosts / 2 {
    request = Request { name: "job {count}", size: 16, priority: 0, spread: :anywhere }
    if tree.place(request) is not :placed(_) { panic("a job had no room") }
  }

  Clock.monotonic() - start
}

fn main() {
  var racked = Tree.new(["zone", "rack", "host"]), flat = Tree.new(["host"])
  for host in 0..hosts {
    racked.add(["z{host / 4000}", "r{host / 40}", "h{host}"], 8)
    flat.add(["h{host}"], 8)
  }

  // Each time is the best of several, taken in turns, since the machine may be busy.
  var with_racks = 1h, without = 1h
  for _ in 0..3 {
    with_racks = min(with_racks, time_filling(racked))
    without = min(without, time_filling(flat))
  }

  Console.print("Filling: {with_racks} with racks, and {without} without")
  if without > with_racks * ratio_limit { panic("filling was slow without racks") }
}
