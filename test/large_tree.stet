// Times a tree of 100,000 hosts with 8 places each, and then some trees of odd shapes.

import placement { Request, Spread, Tree }
import random
import ./cluster { host_path, levels }

const hosts = 100_000

// Does the work, which returns how many things it did, and prints the time for each.
fn print_rate<E>(label: Str, work: fn() -> Int fails E) fails E {
  start = Clock.monotonic()
  calls = work()
  elapsed = Clock.monotonic() - start
  Console.print("{label}: {calls} in {elapsed}, {elapsed / max(calls, 1)} each")
}

fn add_hosts(edit tree: Tree) -> Int {
  for host in 0..hosts { tree.add(host_path(host), 8) }
  hosts
}

// Fills every place, mostly with groups that fit a host, and some that need a rack.
fn fill(edit tree: Tree) -> Int {
  var rng = random.new(1), count = 0
  while tree.room([]) > 0 {
    size = min(1 + rng.below(if rng.below(50) == 0 { 200 } else { 8 }), tree.room([]))
    request = Request { name: "job {count}", size, priority: rng.below(10), spread: :anywhere }
    if tree.place(request) is not :placed(_) { panic("a job had no room") }
    count += 1
  }

  count
}

// Asks for a proposal, follows it, and places the group.
fn displace(edit tree: Tree, request: Request) {
  :would_displace(names) = tree.place(request) else panic("no proposal")
  for name in names { tree.release(name) }
  if tree.place(request) is not :placed(_) { panic("a useless proposal") }
}

// Closes a location, and moves one group off it after displacing any that are in the way.
fn evacuate(edit tree: Tree, path: [Text], name: Str) -> Int {
  if not tree.close(path).has(name) { panic("the group wasn't there") }
  if tree.move(name, :anywhere) is :would_displace(names) {
    for other in names { tree.release(other) }
    _ = tree.move(name, :anywhere)
  }

  if tree.close(path).has(name) { panic("the group didn't move") }
  tree.reopen(path)
  1
}

// Places a group that has to fit near a location, expects it to be in `branch`, and releases it.
fn visit(edit tree: Tree, size: Int, near: [Text], branch: [Text]) -> Int {
  request = Request { name: "visitor", size, priority: 0, spread: :anywhere }
  :placed(placement) = tree.place(request, near) else panic("the visitor had no room")
  if placement.branch != branch { panic("the visitor went to {placement.branch}") }
  tree.release("visitor")
  1
}

fn time_cluster() {
  var tree = Tree.new(levels)
  print_rate("add a host", () => add_hosts(edit tree))
  print_rate("fill a named zone", () => visit(edit tree, 32_000, ["z24", "r2499"], ["z24"]))
  print_rate("place a group", () => fill(edit tree))

  cases: List<(Text, Int, Spread)> = [
    ("a host", 8, :within("host")),
    ("a rack", 320, :within("rack")),
    ("half the tree", hosts * 4, :anywhere),
  ]

  for (name, size, spread) in cases {
    print_rate("clear {name}", () => {
      displace(edit tree, Request { name, size, priority: 10, spread })
      1
    })
  }

  print_rate("restore a group", () => {
    var rebuilt = Tree.new(levels)
    _ = add_hosts(edit rebuilt)
    groups = tree.groups()
    for group in groups { rebuilt.restore(group) }
    if rebuilt.room([]) != tree.room([]) { panic("the copy differs") }
    groups.size
  })

  host = tree.group("half the tree")?.places[0].location else never
  print_rate("move half the tree", () => evacuate(edit tree, host[..1], "half the tree"))
}

// Fills a tree with groups of one, and then displaces them all for one group.
fn replace_singles(take tree: Tree) -> Int {
  size = tree.room([])
  for count in 0..size {
    single = Request { name: "job {count}", size: 1, priority: 0, spread: :anywhere }
    if tree.place(single) is not :placed(_) { panic("a job had no room") }
  }

  displace(edit tree, Request { name: "all", size, priority: 1, spread: :anywhere })
  size
}

fn main() {
  time_cluster()

  var hall = Tree.new([])
  hall.add([], 500_000)
  print_rate("one location", () => replace_singles(hall))

  var flat = Tree.new(["host"])
  for host in 0..50_000 { flat.add(["h{host}"], 1) }
  print_rate("one level", () => replace_singles(flat))

  names = List.filled_by(1_000, depth => "level {depth}")
  var deep = Tree.new(names)
  for depth in 0..=names.size { deep.add(names[..depth], 1) }
  deep.add(["side"] + names[1..], 1)
  print_rate(
    "search down a thousand levels",
    () => visit(edit deep, 1, ["side"], ["side"] + names[1..]),
  )
  deep.close(["side"])
  print_rate("a thousand levels", () => replace_singles(deep))

  _ = deep.place(Request { name: "deep", size: 400, priority: 0, spread: :anywhere })
  print_rate("move up a thousand levels", () => evacuate(edit deep, names[..700], "deep"))
}
