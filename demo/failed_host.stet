// README.md's example of recovering from a dead host. tests/failed_host.tests keeps the two alike.

import placement { Request, Tree }

pub data Losses { stopped: List<Text> = [], no_room: List<Text> = [] }

// `requests` has every group's request, and `stop` ends whichever of a group's members still run.
pub fn recover(
  edit tree: Tree,
  dead_hosts: [List<Text>],
  requests: Map<Text, Request>,
  stop: fn(Tree, Str),
) -> Losses {
  var names = Set<Text>()
  for host in dead_hosts { names.extend(tree.close(host)) }

  // This merges the lists of several hosts. It leaves one host's list in its order.
  var down = names.map(name => requests[name])
  down.sort_with((a, b) => a.priority > b.priority)

  // 1. Move the groups that can move, and act on no proposal.
  var stuck = List<Request>()
  for request in down {
    if tree.move(request.name, request.spread) is not :placed(_) { stuck.push(request) }
  }

  // 2. Release all the others.
  for request in stuck {
    stop(tree, request.name)
    tree.release(request.name)
  }

  // 3. Request each of them again. Only running groups hold places now.
  var losses = Losses {}
  for request in stuck {
    var outcome = tree.place(request)
    if outcome is :would_displace(lesser) {
      for name in lesser {
        stop(tree, name)
        tree.release(name)
        losses.stopped.push(name)
      }

      outcome = tree.place(request)
    }

    if outcome is :no_room { losses.no_room.push(request.name) }
  }

  losses
}

fn main() {
  var tree = Tree.new(["rack", "host"]), requests = Map<Text, Request>()
  tree.add(["r1", "a"], 3)
  tree.add(["r1", "b"], 1)
  tree.add(["r1", "c"], 2)

  // The first of these gets r1/c, and the others get r1/a.
  for request in [
    Request { name: "filler", size: 2, priority: 1, spread: :within("rack") },
    Request { name: "big", size: 2, priority: 5, spread: :within("rack") },
    Request { name: "small", size: 1, priority: 3, spread: :within("rack") },
  ] {
    if tree.place(request) is :placed(_) { requests[request.name] = request }
  }

  losses = recover(edit tree, [["r1", "a"]], requests, (_, name) => Console.print("stop {name}"))
  Console.print("stopped to make room: {losses.stopped}, found no room: {losses.no_room}")
  for group in tree.groups() {
    hosts = group.places.map(place => place.location.join("/"))
    Console.print("{group.name} is now on {hosts.join(", ")}")
  }

  tree.reopen(["r1", "a"])
  Console.print("{tree.room([])} places are free once r1/a is back")
}
