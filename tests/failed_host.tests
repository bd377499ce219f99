// Follows README.md's example for a dead host, which is in demo/failed_host.stet.

import placement { Group, Request, Spread, Tree }
import random
import /demo/failed_host { Losses, recover }
import ./helpers { path_of, places_of, put, racks, request_for }

// Recovers from the death of these hosts, in a tree where every group's spread is a rack.
fn lose(edit tree: Tree, hosts: [Text]) -> Losses {
  requests = Map.of(tree.groups(), held => {
    (held.name, request_for(held.name, held.places.size, held.priority, :within("rack")))
  })

  recover(edit tree, hosts.map(host => path_of(host)), requests, (_, _) => {})
}

fn listed(tree: Tree) -> List<Text> {
  tree.groups().map(held => "{held.name}: {places_of(tree, held.name)}")
}

test "recovery runs to the end when one down group is in another's way" {
  var tree = racks([("r1/a", 3), ("r1/b", 2)])
  put(edit tree, "high", "r1/a#0", priority: 9)
  put(edit tree, "mid", "r1/a#1 r1/b#0 r1/b#1", priority: 5)
  put(edit tree, "low", "r1/a#2", priority: 1)

  expect lose(edit tree, ["r1/a"]) == Losses { no_room: ["mid"] }
  expect listed(tree) == ["high: r1/b#0", "low: r1/b#1"]
}

test "a healthy group isn't stopped to spare one that's down" {
  var tree = racks([("r1/a", 4), ("r1/b", 2)])
  put(edit tree, "high", "r1/a#0", priority: 9)
  put(edit tree, "broken", "r1/a#1 r1/a#2 r1/b#0", priority: 1)
  put(edit tree, "healthy", "r1/b#1", priority: 1)

  // A proposal counts `broken` as still running.
  tree.close(["r1", "a"])
  expect tree.move("high", :within("rack")) == :would_displace(["healthy"])

  expect lose(edit tree, ["r1/a"]) == Losses { no_room: ["broken"] }
  expect listed(tree) == ["healthy: r1/b#1", "high: r1/b#0"]
}

test "a running group is stopped for a down one that has no other room" {
  var tree = racks([("r1/a", 3), ("r1/b", 1), ("r1/c", 2)])
  put(edit tree, "big", "r1/a#0 r1/a#1", priority: 5)
  put(edit tree, "small", "r1/a#2", priority: 3)
  put(edit tree, "filler", "r1/c#0 r1/c#1", priority: 1)

  expect lose(edit tree, ["r1/a"]) == Losses { stopped: ["filler"] }
  expect listed(tree) == ["small: r1/b#0", "big: r1/c#0 r1/c#1"]
}

test "a group that can move keeps its members on healthy hosts, and its age" {
  var tree = racks([("r1/a", 1), ("r1/b", 2), ("r1/c", 1), ("r2/d", 1)])
  put(edit tree, "job", "r1/a#0 r1/b#1 r1/b#0")
  put(edit tree, "late", "r2/d#0")

  expect lose(edit tree, ["r1/a"]) == Losses {}
  expect listed(tree) == ["job: r1/c#0 r1/b#1 r1/b#0", "late: r2/d#0"]
}

test "the groups of several dead hosts are recovered together, the most important first" {
  var tree = racks([("r1/a", 1), ("r1/b", 1), ("r1/c", 1)])
  put(edit tree, "low", "r1/a#0", priority: 1)
  put(edit tree, "high", "r1/b#0", priority: 9)

  expect lose(edit tree, ["r1/a", "r1/b"]) == Losses { no_room: ["low"] }
  expect listed(tree) == ["high: r1/c#0"]
}

test "draining runs to the end if it skips the groups that it has released" {
  var tree = racks([("r1/a", 3), ("r1/b", 2)])
  put(edit tree, "high", "r1/a#0", priority: 9)
  put(edit tree, "mid", "r1/a#1 r1/b#0 r1/b#1", priority: 5)
  put(edit tree, "low", "r1/a#2", priority: 1)

  for name in tree.close(["r1", "a"]) {
    if tree.group(name) is none { continue }
    :would_displace(names) = tree.move(name, :within("rack")) else continue
    for other in names { tree.release(other) }
    expect tree.move(name, :within("rack")) is :placed(_)
  }

  expect listed(tree) == ["high: r1/b#0", "low: r1/b#1"]
}

const readme: Str = embed "../README.md"
const demo: Str = embed "../demo/failed_host.stet"

test "README.md shows the very code that's tested here" {
  code = demo.cut_text("import placement").1 else panic("the demo has no import")
  expect readme.contains("```stet\nimport local/placement{code}```")
}

fn is_down(held: Group, dead: [List<Text>]) -> Bool {
  held.places.any(place => dead.has(place.location))
}

fn is_within(held: Group, spread: Spread) -> Bool {
  :within(level) = spread else return true
  branch = held.places[0].location[..if level == "rack" { 1 } else { 2 }]
  held.places.all(place => place.location.starts_with(branch))
}

// Recovers, and checks what has to hold however it's done.
fn check_recovery(edit tree: Tree, dead: [List<Text>], requests: Map<Text, Request>) -> Losses {
  before = tree.groups()
  var told_to_stop = Set<Text>()
  losses = recover(edit tree, dead, requests, (now, name) => {
    told_to_stop.add(name)
    if not is_down(now.group(name) else panic("{name} isn't placed"), dead) {
      expect not now.groups().any(held => is_down(held, dead))
    }
  })

  // Each group either runs whole or is reported once, and none is lost without being stopped.
  for was in before {
    reports = (losses.stopped + losses.no_room).count(name => name == was.name)
    if tree.group(was.name) is some(held) {
      expect reports == 0 and not is_down(held, dead)
      expect held.priority == was.priority and held.places.size == was.places.size
      expect is_within(held, requests[was.name].spread)
      if not is_down(was, dead) { expect held == was and not told_to_stop.has(was.name) }
    } else {
      expect reports == 1 and told_to_stop.has(was.name)
    }

    if losses.no_room.has(was.name) {
      expect is_down(was, dead) and tree.place(requests[was.name]) == :no_room
    }
  }

  losses
}

// Two racks of three hosts are crowded with groups, and then up to three of the hosts die.
test "any outage is seen through, and no running group stops while a down one holds places" {
  var rng = random.new(each(0..4)), stopped = 0, no_room = 0
  spreads: List<Spread> = [:within("host"), :within("rack"), :anywhere]
  hosts = List.filled_by(6, host => path_of("r{host / 3}/h{host}"))
  for _ in 0..250 {
    var tree = Tree.new(["rack", "host"]), requests = Map<Text, Request>()
    for host in hosts { tree.add(host, 1 + rng.below(5)) }
    for count in 0..4 + rng.below(12) {
      request =
        request_for("job {count}", 1 + rng.below(6), rng.below(4), rng.choice(spreads) else never)
      if tree.place(request) is :placed(_) { requests[request.name] = request }
    }

    dead = List.filled_by(1 + rng.below(3), _ => copy hosts[rng.below(hosts.size)])
    losses = check_recovery(edit tree, dead, requests)
    stopped += losses.stopped.size
    no_room += losses.no_room.size
  }

  expect stopped >= 20 and no_room >= 20
}
