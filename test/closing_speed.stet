// Times closing, reopening and moving on 20,000 hosts of 8 places, with 40,000 groups. Each call
// should take tens of milliseconds at most.

import placement { Group, Place, Spread, Tree }

const hosts = 20_000

// This leaves time for a slow or busy machine. Reading every group for each host would take longer.
const time_limit = 1s

fn path_of(host: Int) -> List<Text> { ["z{host / 4000}", "r{host / 40}", "h{host}"] }

// Each host has 8 places, and each group has 4 members, whose hosts are `stride` apart.
fn full_tree(stride: Int) -> Tree {
  var tree = Tree.new(["zone", "rack", "host"])
  for host in 0..hosts { tree.add(path_of(host), 8) }
  for count in 0..2 * hosts {
    places = List.filled_by(4, member => Place {
      location: path_of((count / 2 + member * stride) % hosts),
      number: count % 2 * 4 + member,
    })

    tree.restore(Group { name: "job {count}", priority: count * 7 % 3, places })
  }

  tree
}

fn timed<E>(label: Str, is_right: fn() -> Bool fails E) fails E {
  start = Clock.monotonic()
  if not is_right() { panic("{label} gave the wrong answer") }
  elapsed = Clock.monotonic() - start

  Console.print("  {label}: {elapsed}")
  if elapsed > time_limit { panic("{label} was slow") }
}

fn time_closing(edit tree: Tree) {
  timed("close everything", () => tree.close([]).size == 2 * hosts)
  timed("reopen everything", () => {
    tree.reopen([])
    tree.closed_locations().is_empty()
  })

  timed("close a zone", () => tree.close(["z4"]).size >= 8000)
  timed("close a host", () => tree.close(path_of(1)).has("job 2"))
  timed("list the closed", () => tree.closed_locations().size == 2)
}

// Both groups have a place on the closed host. Job 2 has the highest priority, and job 3 the
// lowest.
fn time_moving(edit tree: Tree) {
  spreads: List<Spread> = [:within("host"), :within("rack"), :anywhere]
  for spread in spreads {
    timed("propose a move, {spread}", () => tree.move("job 2", spread) is :would_displace(_))
    timed("refuse a move, {spread}", () => tree.move("job 3", spread) is :no_room)
  }

  :would_displace(names) = tree.move("job 2", :anywhere) else panic("no proposal")
  for name in names { tree.release(name) }
  timed("move a group", () => tree.move("job 2", :anywhere) is :placed(_))
}

fn main() {
  for stride in [0, 4001] {
    Console.print("A group's members are {stride} hosts apart")
    var tree = full_tree(stride)
    time_closing(edit tree)
    time_moving(edit tree)
  }
}
