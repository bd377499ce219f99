// Which group holds which places, and which groups have the most right to keep them.

import ./space { Space, Spot, stake_in }

pub data Tenant {
  name: Text,
  priority: Int,
  arrival: Int,  // How many groups were admitted before this one.
  spots: List<Spot>,
}

// In *sparing order*, the higher priority comes first, then the larger, then the older.
pub spec fn in_sparing_order(tenants: [Tenant]) -> Bool {
  every later in 0..tenants.size {
    every earlier in 0..later { may_precede(tenants[earlier], tenants[later]) }
  }
}

spec fn may_precede(tenant: Tenant, other: Tenant) -> Bool {
  if tenant.priority != other.priority { return tenant.priority > other.priority }
  if tenant.spots.size != other.spots.size { return tenant.spots.size > other.spots.size }
  tenant.arrival <= other.arrival
}

// A tenant with a lower key is spared sooner: the more important, then the larger, then the older.
pub fn right_to_stay(tenant: Tenant) -> (i128, Int, Int) {
  (-i128(tenant.priority), -tenant.spots.size, tenant.arrival)
}

pub type Roster {
  pub readonly space: Space,
  pub readonly tenants: Map<Text, Tenant>,
  arrivals: Int,
}
  // No place is given twice, within a group or to two groups.
  claim every _, tenant in @tenants { tenant.spots.all_distinct(spot => spot) }
  claim every name, tenant in @tenants {
    every other_name, other in @tenants {
      name == other_name or every spot in tenant.spots { not other.spots.has(spot) }
    }
  }
  // A place is taken exactly when some group has it.
  claim every _, tenant in @tenants {
    every spot in tenant.spots { @space.is_held(spot) }
  }
  claim every spot: Spot {
    if @space.is_held(spot) {
      any _, tenant in @tenants { tenant.spots.has(spot) }
    }
  }
  claim every name, tenant in @tenants { tenant.name == name and not tenant.spots.is_empty() }
  // No two groups are equally old.
  claim every _, tenant in @tenants { tenant.arrival < @arrivals }
  claim every name, tenant in @tenants {
    every other_name, other in @tenants { name == other_name or tenant.arrival != other.arrival }
  }

pub spec fn Roster.is_newest(self, name: Str) -> Bool {
  @tenants.get(name) is some(tenant)
    and every other_name, other in @tenants { other_name == name or other.arrival < tenant.arrival }
}

pub fn Roster.new(max_depth: Size) -> Roster {
  claim result.space.layout.levels.size == max_depth + 1 and result.tenants.is_empty()
  claim result.space.places.size == 1 and result.space.total_capacity() == 0
  claim every location in result.space.layout.locations { not location.is_closed_itself }

  Roster { space: Space.new(max_depth), tenants: Map(), arrivals: 0 }
}

// Returns the tenants that have a place in a branch, open or not, in sparing order.
pub fn Roster.tenants_inside(self, branch: Size) -> List<Tenant> {
  spec layout = @space.layout

  claim result.all_distinct(tenant => tenant.name) and in_sparing_order(result)
  claim every tenant in result { @tenants.get(tenant.name) == tenant }
  claim every _, tenant in @tenants {
    result.has(tenant) == any spot in tenant.spots { layout.is_inside(spot.location, branch) }
  }

  var inside = @tenants.values()
  inside.retain(tenant => tenant.spots.any(spot => @space.layout.lies_in(spot.location, branch)))
  prove every _, tenant in @tenants {
    inside.has(tenant) == any spot in tenant.spots { layout.is_inside(spot.location, branch) }
  }

  inside.sorted_by(tenant => right_to_stay(tenant))
}

// Gives places to a location that has none yet, and adds it if it's new.
pub fn Roster.add_location(edit self, path: [Text], capacity: Size) {
  proved require path.size < @space.layout.levels.size
  proved require @space.total_capacity() + capacity <= Size.largest()
  proved require every id, location in @space.layout.locations {
    location.path != path or @space.places[id].capacity == 0
  }

  claim identical(@tenants, old @tenants)
  claim @space.layout.levels.size == old @space.layout.levels.size
  claim @space.extends(old @space, path) and @space.layout.find(path) is not none
  claim @space.total_capacity() == (old @space).total_capacity() + capacity
  claim every id, location in @space.layout.locations {
    @space.places[id].capacity
      == if location.path == path { capacity } else { (old @space.places).get(id)?.capacity else 0 }
  }

  id = @space.find_or_add(path)
  @space.furnish(id, capacity)
}

pub fn Roster.set_closed(edit self, branch: Size, is_closed: Bool) {
  proved require branch < @space.places.size
  claim @space.layout.is_after_setting(old @space.layout, branch, is_closed)
  claim identical(@space.places, old @space.places) and identical(@tenants, old @tenants)

  @space.set_closed(branch, is_closed)
}

pub fn Roster.admit(edit self, name: Str, priority: Int, take spots: List<Spot>) {
  proved require not @tenants.has(name) and not spots.is_empty()
  proved require spots.all_distinct(spot => spot) and every spot in spots { @space.is_free(spot) }
  claim @tenants.get(name) is some(tenant)
    and tenant.priority == priority
    and tenant.spots == old spots
  claim @is_newest(name)
  claim every other: Text {
    other == name or @tenants.get(other) == (old @tenants).get(other)
  }

  claim @space.has_shape_of(old @space)

  @space.hold(spots)
  @tenants[name] = Tenant { name, priority, arrival: @arrivals, spots }
  @arrivals += 1
}

// Gives a tenant these spots in place of its own. It keeps its priority and its age.
pub fn Roster.reseat(edit self, name: Str, take spots: List<Spot>) {
  proved require @tenants.has(name) and not spots.is_empty() and spots.all_distinct(spot => spot)
  proved require every spot in spots { @space.is_free(spot) or @tenants[name].spots.has(spot) }
  claim @tenants.get(name) == Tenant { ..(old @tenants)[name], spots: old spots }
  claim every other: Text {
    other == name or @tenants.get(other) == (old @tenants).get(other)
  }

  claim @space.has_shape_of(old @space)

  edit tenant = @tenants.get(name) else never
  @space.vacate(tenant.spots)
  @space.hold(spots)
  tenant.spots = spots
}

pub fn Roster.release(edit self, name: Str) {
  require @tenants.has(name)
  claim not @tenants.has(name)
  claim every other: Text {
    other == name or @tenants.get(other) == (old @tenants).get(other)
  }

  claim @space.has_shape_of(old @space)
  claim every branch, was in old @space.room {
    @space.room[branch] == was + stake_in(@space.layout, (old @tenants)[name].spots, branch)
  }

  tenant = @tenants.swap_remove(name) else never
  @space.vacate(tenant.spots)
}
