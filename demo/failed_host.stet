// README.md's loop for a failed host, which acts on each move's proposal as it says.

import placement { Request, Tree }

pub data Losses { stopped: List<Text> = [], no_room: List<Text> = [] }

// `requests` has every group's request, and `stop` ends whichever of a group's members still run.
pub fn recover(
  edit tree: Tree,
  dead_hosts: [List<Text>],
  requests: Map<Text, Request>,
  stop: fn(Tree, Str),
) -> Losses {
  var losses = Losses {}
  for host in dead_hosts {
    for name in tree.close(host) {
      var outcome = tree.move(name, requests[name].spread)
      if outcome is :would_displace(names) {
        for other in names {
          stop(tree, other)
          tree.release(other)
        }

        losses.stopped.extend(names)
        outcome = tree.move(name, requests[name].spread)
      }

      if outcome is :no_room { losses.no_room.push(name) }
    }
  }

  losses
}
