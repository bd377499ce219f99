// Builds the trees of zones, racks and hosts that the scripts here time. It isn't a script itself.

import placement { Group, Place, Tree }

pub const levels: List<Text> = ["zone", "rack", "host"]

// A rack has 40 hosts, and a zone has 100 racks.
pub fn host_path(host: Int) -> List<Text> { ["z{host / 4000}", "r{host / 40}", "h{host}"] }

// Each host has 8 places, and each group has 4 members, whose hosts are `stride` apart.
pub fn full_tree(hosts: Int, stride: Int) -> Tree {
  var tree = Tree.new(levels)
  for host in 0..hosts { tree.add(host_path(host), 8) }
  for count in 0..2 * hosts {
    places = List.filled_by(4, member => Place {
      location: host_path((count / 2 + member * stride) % hosts),
      number: count % 2 * 4 + member,
    })

    tree.restore(Group { name: "job {count}", priority: count * 7 % 3, places })
  }

  tree
}
