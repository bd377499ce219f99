part of displace

// What's known of the tenants below `limit` holds of the whole roster, for any lower priority.
proof fn lesser_make_no_room(roster: Roster, limit: Int, priority: Int, size: Int, depth: Size) {
  require priority <= limit
  require every branch in 0..roster.space.room.size {
    roster.space.layout.depth(branch) != depth
      or room_below(roster.space, lesser_tenants(roster, limit), priority, branch) < size
  }

  claim not makes_room(roster.space, lesser_tenants(roster, priority), size, depth)
}

// Room on a narrower level is room on a wider one too.
proof fn outer_level_has_room(
  space: Space,
  leaving: [Tenant],
  size: Int,
  depth: Size,
  narrower: Size,
) {
  require depth <= narrower, makes_room(space, leaving, size, narrower)
  claim makes_room(space, leaving, size, depth)

  prove every branch in 0..space.room.size {
    if space.layout.depth(branch) == narrower and room_without(space, leaving, branch) >= size {
      makes_room(space, leaving, size, depth)
    }
  } by {
    narrower_is_no_help(space, leaving, size, depth, branch)
  }
}

proof fn listed_once(lesser: [Tenant], stakes: [Stake]) {
  require lesser.all_distinct(tenant => tenant.name), stakes.all_distinct(stake => stake.tenant)
  require every stake in stakes { stake.tenant < lesser.size }
  claim tenants_of(lesser, stakes).all_distinct(tenant => tenant.name)
  claim every tenant in tenants_of(lesser, stakes) { lesser.has(tenant) }
}

// A branch gains the places that the leaving tenants have in it.
proof fn stakes_are_room(space: Space, lesser: [Tenant], stakes: [Stake], branch: Size) {
  require branch < space.room.size
  require every stake in stakes {
    stake.tenant < lesser.size
      and stake.places == stake_in(space.layout, lesser[stake.tenant].spots, branch)
  }

  claim room_without(space, tenants_of(lesser, stakes), branch)
    == space.room[branch] + places_of(stakes)
}

proof fn all_are_staked(space: Space, lesser: [Tenant], stakes: [Stake], branch: Size) {
  require branch < space.room.size, every stake in stakes { stake.tenant < lesser.size }
  require places_from(lesser, stakes, Int.min_value())
    == stake_from(space.layout, lesser, Int.min_value(), branch)
  claim room_without(space, lesser, branch) == space.room[branch] + places_of(stakes)
}

// What `plan_for_branch` claims of a branch's stakes holds of the branch.
proof fn least_by_stakes(
  space: Space,
  lesser: [Tenant],
  stakes: [Stake],
  branch: Size,
  size: Int,
  loss: Loss,
) {
  require branch < space.room.size, space.room[branch] < size
  require are_stakes_in(space.layout, lesser, stakes, branch)
  require every priority: Int {
    priority == Int.min_value()
      or priority > loss.top_priority
      or stake_from(space.layout, lesser, priority, branch)
        > room_without(space, lesser, branch) - size
  }

  require every stake in stakes {
    stake.places < size - space.room[branch]
      or lesser[stake.tenant].priority < loss.top_priority
      or loss.is_at_most(lesser[stake.tenant])
  }

  claim loss.is_least_for(space, lesser, size, branch)

  prove every priority: Int {
    priority > loss.top_priority or room_below(space, lesser, priority, branch) < size
  }

  prove every tenant in lesser {
    tenant.priority >= loss.top_priority
      or room_without(space, [tenant], branch)
        <= room_below(space, lesser, loss.top_priority, branch)
  }
}

// If all the tenants couldn't clear a branch, then no fewer could.
proof fn never_cleared(space: Space, lesser: [Tenant], branch: Size, size: Int, loss: Loss) {
  require room_without(space, lesser, branch) < size
  claim loss.is_least_for(space, lesser, size, branch)
}
