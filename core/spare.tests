import ./roster { Roster }

// Returns who has to leave two full hosts. Each tenant is given with the host of each member.
fn leavers(tenants: [(Text, List<Size>)], size: Int) -> List<Text> {
  var roster = Roster.new(1), used: [Size; 2] = [0, 0]
  for host in 0..2 {
    roster.add_location(["{host}"], tenants.sum(((_, hosts)) => hosts.count(each => each == host)))
  }

  for (name, hosts) in tenants {
    var spots = List<Spot>()
    for host in hosts {
      spots.push(Spot { location: host + 1, number: used[host] })
      used[host] += 1
    }

    roster.admit(name, 0, spots)
  }

  spare_the_rest(roster.space, roster.tenants.values(), size, 1).map(tenant => tenant.name)
}

test "earlier suspects are spared first" {
  expect leavers([("a", [0]), ("b", [0]), ("c", [0])], 2) == ["b", "c"]
}

test "a later suspect is spared if an earlier one has to leave anyway" {
  expect leavers([("large", [0, 0, 0]), ("small", [0])], 2) == ["large"]
}

test "a suspect is spared if another's leaving makes room in a different branch" {
  expect leavers([("small", [0]), ("wide", [0, 1, 1])], 2) == ["wide"]
}
