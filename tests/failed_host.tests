// Follows README.md's example for a dead host, which is in demo/failed_host.stet.

import placement { Tree }
import /demo/failed_host { Losses, recover }
import ./helpers { group, path_of, places_of, put, racks }

// Recovers from the death of these hosts, in a tree where every group's spread is a rack.
fn lose(edit tree: Tree, hosts: [Text]) -> Losses {
  requests = Map.of(tree.groups(), held => {
    (held.name, group(held.name, held.places.size, held.priority, :within("rack")))
  })

  recover(edit tree, hosts.map(host => path_of(host)), requests, (_, _) => {})
}

fn listed(tree: Tree) -> List<Text> {
  tree.groups().map(held => "{held.name}: {places_of(tree, held.name)}")
}

test "recovery runs to the end when one down group is in another's way" {
  var tree = racks([("r1/a", 3), ("r1/b", 2)])
  put(edit tree, "high", "r1/a#0", priority: 9)
  put(edit tree, "mid", "r1/a#1 r1/b#0 r1/b#1", priority: 5)
  put(edit tree, "low", "r1/a#2", priority: 1)

  expect lose(edit tree, ["r1/a"]) == Losses { no_room: ["mid"] }
  expect listed(tree) == ["high: r1/b#0", "low: r1/b#1"]
}

test "a healthy group isn't stopped to spare one that's down" {
  var tree = racks([("r1/a", 4), ("r1/b", 2)])
  put(edit tree, "high", "r1/a#0", priority: 9)
  put(edit tree, "broken", "r1/a#1 r1/a#2 r1/b#0", priority: 1)
  put(edit tree, "healthy", "r1/b#1", priority: 1)

  // A proposal counts `broken` as still running.
  tree.close(["r1", "a"])
  expect tree.move("high", :within("rack")) == :would_displace(["healthy"])

  expect lose(edit tree, ["r1/a"]) == Losses { no_room: ["broken"] }
  expect listed(tree) == ["healthy: r1/b#1", "high: r1/b#0"]
}
