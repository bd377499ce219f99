// Times requests that fit on 20,000 hosts. Naming a location should add less than a millisecond.

import placement { Request, Tree }
import ./cluster { host_path, levels }

const hosts = 20_000
const batch = 100

// Each time is the best of several batches, since the machine may be busy.
const added_limit = 1ms

// Where a request with no wish scans every host too, a wish shouldn't cost much more than it does.
const ratio_limit = 3

// Zone z0 has the snuggest hosts and racks, and z1 is closed. None is an exact fit for a request
// here, so no search ends early.
fn even_cluster() -> Tree {
  var tree = Tree.new(levels)
  for host in 0..hosts {
    tree.add(host_path(host), if host < 4000 { 7 } else { 8 })
  }

  tree.close(["z1"])
  tree
}

// Zone z0 is one rack, whose hosts are an exact fit for 4. A request with no wish stops at the
// first of them, and one that names z1 searches nearly every host.
fn lopsided_cluster() -> Tree {
  var tree = Tree.new(levels)
  for host in 0..hosts {
    (zone, places) = if host < 40 { ("z0", 4) } else { ("z1", 8) }
    tree.add([zone] + host_path(host)[1..], places)
  }

  tree
}

// Returns how long it takes to place the group and release it. It has to go to `zone`.
fn time_request(edit tree: Tree, size: Int, near: [Text], zone: Str) -> Duration {
  request = Request { name: "job", size, priority: 0, spread: :anywhere }
  var best = 1h
  for _ in 0..20 {
    start = Clock.monotonic()
    for _ in 0..batch {
      :placed(placement) = tree.place(request, near) else panic("the group had no room")
      if placement.branch[0] != zone { panic("the group went to {placement.branch}") }
      tree.release("job")
    }

    best = min(best, Clock.monotonic() - start)
  }

  best / batch
}

fn time_even_zones() {
  var tree = even_cluster()
  cases: List<(List<Text>, Text)> = [
    (host_path(hosts - 1), "z4"),
    (["z4", "r499"], "z4"),
    (["z4"], "z4"),
    (host_path(4000), "z0"),
  ]

  for size in [4, 100] {
    plain = time_request(edit tree, size, [], "z0")
    Console.print("{size} members: {plain}")
    for (near, zone) in cases {
      elapsed = time_request(edit tree, size, near, zone)
      Console.print("  near {near.join("/")}: {elapsed}")
      if elapsed > plain * ratio_limit or elapsed - plain >= added_limit {
        panic("naming a location was slow")
      }
    }
  }
}

fn time_lopsided_zones() {
  var tree = lopsided_cluster()
  plain = time_request(edit tree, 4, [], "z0")
  elapsed = time_request(edit tree, 4, ["z1"], "z1")
  Console.print("Lopsided zones: {plain}, and {elapsed} near the large one")
  if elapsed - plain >= added_limit { panic("naming the large zone was slow") }
}

fn main() {
  time_even_zones()
  time_lopsided_zones()
}
