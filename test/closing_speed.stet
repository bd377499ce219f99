// Times closing, reopening and moving on 20,000 hosts of 8 places, with 40,000 groups. Each call
// should take tens of milliseconds at most.

import placement { Spread, Tree }
import ./cluster { full_tree, host_path }

const hosts = 20_000

// This leaves time for a slow or busy machine. Reading every group for each host would take longer.
const time_limit = 1s

// Times one call, which has to give the right answer within the limit.
fn time_call<E>(label: Str, is_right: fn() -> Bool fails E) fails E {
  start = Clock.monotonic()
  if not is_right() { panic("{label} gave the wrong answer") }
  elapsed = Clock.monotonic() - start

  Console.print("  {label}: {elapsed}")
  if elapsed > time_limit { panic("{label} was slow") }
}

fn time_closing(edit tree: Tree) {
  time_call("close everything", () => tree.close([]).size == 2 * hosts)
  time_call("reopen everything", () => {
    tree.reopen([])
    tree.closed_locations().is_empty()
  })

  time_call("close a zone", () => tree.close(["z4"]).size >= 8000)
  time_call("close a host", () => tree.close(host_path(1)).has("job 2"))
  time_call("list the closed", () => tree.closed_locations().size == 2)
}

// Both groups have a place on the closed host. Job 2 has the highest priority, and job 3 the
// lowest.
fn time_moving(edit tree: Tree) {
  spreads: List<Spread> = [:within("host"), :within("rack"), :anywhere]
  for spread in spreads {
    time_call("propose a move, {spread}", () => tree.move("job 2", spread) is :would_displace(_))
    time_call("refuse a move, {spread}", () => tree.move("job 3", spread) is :no_room)
  }

  :would_displace(names) = tree.move("job 2", :anywhere) else panic("no proposal")
  for name in names { tree.release(name) }
  time_call("move a group", () => tree.move("job 2", :anywhere) is :placed(_))
}

fn main() {
  for stride in [0, 4001] {
    Console.print("A group's members are {stride} hosts apart")
    var tree = full_tree(hosts, stride)
    time_closing(edit tree)
    time_moving(edit tree)
  }
}
