// Times proposals on 20,000 full hosts of 8 places, with 40,000 groups. Each should take tens of
// milliseconds.

import placement { Request, Spread, Tree }
import ./cluster { full_tree }

const hosts = 20_000

// This leaves time for a slow or busy machine. Reading every group for each host would take longer.
const time_limit = 1s

fn time_proposal(edit tree: Tree, size: Int, spread: Spread) {
  start = Clock.monotonic()
  outcome = tree.place(Request { name: "new", size, priority: 5, spread })
  elapsed = Clock.monotonic() - start

  :would_displace(names) = outcome else panic("no proposal")
  Console.print("  {size} members, {spread}: {names.size} groups in {elapsed}")
  if elapsed > time_limit { panic("a proposal was slow") }
}

fn main() {
  for stride in [0, 4001] {
    Console.print("A group's members are {stride} hosts apart")
    var tree = full_tree(hosts, stride)
    time_proposal(edit tree, 8, :within("host"))
    time_proposal(edit tree, 8, :within("rack"))
    time_proposal(edit tree, 320, :within("rack"))
    for size in [1, 8, 320, 4 * hosts, 8 * hosts] { time_proposal(edit tree, size, :anywhere) }
  }
}
