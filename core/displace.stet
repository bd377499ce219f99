// Chooses the groups that would have to leave to make room for a more important one.

import ./layout { Layout }
import ./roster { Roster, Tenant }
import ./space { Space, share_in }
import ./spare {
  Trial, in_sparing_order, live_in, makes_room, needs_priority, room_below, room_without,
  spare_the_rest,
}

part proofs/displace

pub spec fn lesser_tenants(roster: Roster, priority: Int) -> [Tenant] {
  roster.tenants.values().filter(tenant => tenant.priority < priority)
}

// Returns tenants below `priority` whose leaving would give a branch at `depth` room for `size`, or
// none if even all of them wouldn't.
pub fn who_must_leave(roster: Roster, priority: Int, size: Int, depth: Size) -> List<Tenant>? {
  proved require size > 0 and not makes_room(roster.space, [], size, depth)
  claim (result is none)
    == not makes_room(roster.space, lesser_tenants(roster, priority), size, depth)
  claim if result is some(leaving) {
    leaving.all_distinct(tenant => tenant.name)
      and (every tenant in leaving {
        roster.tenants.get(tenant.name) == tenant and tenant.priority < priority
      })
      and makes_room(roster.space, leaving, size, depth)
      and every at in 0..leaving.size {
        not makes_room(roster.space, leaving.without(at), size, depth)
      }
  }

  claim if result is some(leaving) { in_sparing_order(leaving) }
  claim if result is some(leaving) {
    every tenant in leaving {
      not makes_room(roster.space, lesser_tenants(roster, tenant.priority), size, depth)
    }
  }

  space = roster.space
  var lesser = roster.tenants.values()
  lesser.retain(tenant => tenant.priority < priority)

  branch = try cheapest_branch(space, lesser, Trial.new(space, lesser, size, depth))
  suspects = tenants_in(space, lesser, branch, depth)
  prove room_without(space, suspects, branch) >= size
  leaving = spare_the_rest(space, suspects, size, depth)
  prove every tenant in leaving {
    not makes_room(space, lesser_tenants(roster, tenant.priority), size, depth)
  } by {
    prove room_below(space, lesser, tenant.priority, branch) < size
    lesser_make_no_room(roster, priority, tenant.priority, size, depth)
  }

  leaving
}

// Returns those of the tenants that have a place in the branch, in the order to spare them.
fn tenants_in(space: Space, tenants: [Tenant], branch: Size, depth: Size) -> List<Tenant> {
  proved require branch < space.room.size and space.layout.depth(branch) == depth
  proved require tenants.all_distinct(tenant => tenant.name) and live_in(space, tenants)
  claim room_without(space, result, branch) == room_without(space, tenants, branch)
  claim result.all_distinct(tenant => tenant.name)
    and every tenant in result { tenants.has(tenant) }
  claim in_sparing_order(result)
  claim every priority: Int {
    room_below(space, result, priority, branch) == room_below(space, tenants, priority, branch)
  }

  var inside = List<Tenant>()
  for at, tenant in tenants {
    invariant room_without(space, inside, branch) == room_without(space, tenants[..at], branch)
    invariant every priority: Int {
      room_below(space, inside, priority, branch)
        == room_below(space, tenants[..at], priority, branch)
    }

    invariant inside.all_distinct(each => each.name)
      and every each in inside { tenants[..at].has(each) }

    if tenant.spots.any(spot => space.layout.branch_at(spot.location, depth) == branch) {
      inside.push(tenant)
    }
  }

  inside.sort_by(tenant => right_to_stay(tenant))
  inside
}

// A tenant with a lower key is spared sooner: the more important, then the larger, then the older.
fn right_to_stay(tenant: Tenant) -> (i128, Int, Int) {
  (-i128(tenant.priority), -tenant.spots.size, tenant.arrival)
}

// Of the branches that have enough room in the trial, returns the first that costs least to clear.
fn cheapest_branch(space: Space, lesser: [Tenant], trial: Trial) -> Size? {
  proved require trial.shows(space, lesser) and trial.size > 0 and live_in(space, lesser)
  proved require not makes_room(space, [], trial.size, trial.depth)
  claim if result is some(branch) {
    branch < trial.room.size and trial.room[branch] >= trial.size
  } else {
    every room in trial.room { room < trial.size }
  }

  // If the tenants below some priority could clear any branch, they could clear this one.
  claim if result is some(branch) {
    every priority: Int {
      room_below(space, lesser, priority, branch) >= trial.size
        or needs_priority(space, lesser, priority, trial.size, trial.depth)
    }
  }

  stakes = stakes_by_branch(space, lesser, trial)
  var roomy = List<Size>()
  for branch, room in trial.room {
    invariant every each in roomy { each < branch and trial.room[each] >= trial.size }
    invariant every each in 0..branch { trial.room[each] < trial.size or roomy.has(each) }

    if room >= trial.size { roomy.push(branch) }
  }

  cheapest = try roomy.min_by(
    branch => cost_to_clear(lesser, stakes[branch], trial.room[branch] - trial.size)
  )
  spec top = cost_to_clear(lesser, stakes[cheapest], trial.room[cheapest] - trial.size).top_priority
  proof lowest_top(space, lesser, trial, cheapest, top)
  cheapest
}

// How many places a tenant has in one branch. `tenant` is a position in the lesser tenants.
data Stake { tenant: Size, places: Size }

// How many of the places belong to tenants of this priority or a higher one.
spec fn staked_from(lesser: [Tenant], stakes: [Stake], priority: Int) -> Int {
  stakes.sum(stake => {
    if lesser.get(stake.tenant) is some(tenant) and tenant.priority >= priority {
      stake.places
    } else {
      0
    }
  })
}

// How many places in a branch belong to tenants of this priority or a higher one.
spec fn share_from(layout: Layout, tenants: [Tenant], priority: Int, branch: Size) -> Int {
  tenants.sum(tenant => if tenant.priority >= priority {
    share_in(layout, tenant.spots, branch)
  } else {
    0
  })
}

// Leaves out the branches that could never have enough room.
fn stakes_by_branch(space: Space, lesser: [Tenant], trial: Trial) -> List<List<Stake>> {
  proved require trial.shows(space, lesser) and trial.size > 0 and live_in(space, lesser)
  claim result.size == trial.room.size
  claim every list in result {
    every stake in list { stake.tenant < lesser.size }
  }

  claim every branch, room in trial.room {
    room < trial.size or every priority: Int {
      staked_from(lesser, result[branch], priority)
        == share_from(space.layout, lesser, priority, branch)
    }
  }

  var stakes = List.filled(trial.room.size, List<Stake>())
  for at, tenant in lesser {
    invariant stakes.size == trial.room.size
    invariant every list in stakes {
      every stake in list { stake.tenant < lesser.size }
    }

    invariant every branch, room in trial.room {
      room < trial.size or every priority: Int {
        staked_from(lesser, stakes[branch], priority)
          == share_from(space.layout, lesser[..at], priority, branch)
      }
    }

    for done, spot in tenant.spots {
      invariant stakes.size == trial.room.size
      invariant every list in stakes {
        every stake in list { stake.tenant < lesser.size }
      }

      invariant every branch, room in trial.room {
        room < trial.size or every priority: Int {
          staked_from(lesser, stakes[branch], priority)
            == share_from(space.layout, lesser[..at], priority, branch)
              + if tenant.priority >= priority {
                share_in(space.layout, tenant.spots[..done], branch)
              } else {
                0
              }
        }
      }

      branch = space.layout.branch_at(spot.location, trial.depth) else continue
      if trial.room[branch] < trial.size { continue }

      if edit stakes[branch].last() is some(stake) and stake.tenant == at {
        stake.places += 1
      } else {
        stakes[branch].push(Stake { tenant: at, places: 1 })
      }
    }
  }

  stakes
}

// Costs compare field by field. A group leaves whole, so `members` counts those outside the branch.
data Cost { top_priority: Int, members: i128, groups: Int }

Cost is Ordered

// `surplus` is the number of places that would be left over if every lesser tenant left.
fn cost_to_clear(lesser: [Tenant], stakes: [Stake], surplus: Int) -> Cost {
  proved require surplus >= 0 and every stake in stakes { stake.tenant < lesser.size }

  // A priority is lost only if the surplus doesn't cover it and all those above it.
  claim every priority: Int {
    priority == Int.min_value()
      or (result.top_priority < priority) == (staked_from(lesser, stakes, priority) <= surplus)
  }

  var cost = Cost { top_priority: Int.min_value(), members: 0, groups: 0 }, left_over = surplus
  in_order = stakes.sorted_by(stake => right_to_stay(lesser[stake.tenant]))
  for at, stake in in_order {
    invariant left_over >= 0
    invariant every priority: Int {
      priority == Int.min_value()
        or (cost.top_priority < priority)
          == (staked_from(lesser, in_order[..at], priority) <= surplus)
    }

    invariant left_over == surplus - in_order[..at].sum(each => each.places)
      or every later in at..in_order.size {
        lesser[in_order[later].tenant].priority <= cost.top_priority
      }

    if stake.places <= left_over {
      left_over -= stake.places
      continue
    }

    tenant = lesser[stake.tenant]
    cost.top_priority = max(cost.top_priority, tenant.priority)
    cost.members += tenant.spots.size
    cost.groups += 1
  }

  cost
}
