// Chooses the groups that would have to leave to make room for a more important one.

import ./roster { Roster, Tenant }
import ./space { Space }
import ./spare { Trial, in_sparing_order, makes_room, room_without, spare_the_rest }

pub spec fn lesser_tenants(roster: Roster, priority: Int) -> [Tenant] {
  roster.tenants.values().filter(tenant => tenant.priority < priority)
}

// Returns tenants below `priority` whose leaving would give a branch at `depth` room for `size`, or
// none if even all of them wouldn't.
pub fn who_must_leave(roster: Roster, priority: Int, size: Int, depth: Size) -> List<Tenant>? {
  proved require size > 0
  claim (result is none)
    == not makes_room(roster.space, lesser_tenants(roster, priority), size, depth)
  claim if result is some(leaving) {
    leaving.all_distinct(tenant => tenant.name)
      and (every tenant in leaving {
        roster.tenants.get(tenant.name) == tenant and tenant.priority < priority
      })
      and makes_room(roster.space, leaving, size, depth)
      and every at in 0..leaving.size {
        not makes_room(roster.space, leaving.without(at), size, depth)
      }
  }

  claim if result is some(leaving) { in_sparing_order(leaving) }

  space = roster.space
  var lesser = roster.tenants.values()
  lesser.retain(tenant => tenant.priority < priority)

  branch = try cheapest_branch(space, lesser, Trial.new(space, lesser, size, depth))
  suspects = tenants_in(space, lesser, branch, depth)
  prove room_without(space, suspects, branch) >= size
  spare_the_rest(space, suspects, size, depth)
}

// Returns those of the tenants that have a place in the branch, in the order to spare them.
fn tenants_in(space: Space, tenants: [Tenant], branch: Size, depth: Size) -> List<Tenant> {
  proved require branch < space.room.size and space.layout.depth(branch) == depth
  proved require tenants.all_distinct(tenant => tenant.name)
  claim room_without(space, result, branch) == room_without(space, tenants, branch)
  claim result.all_distinct(tenant => tenant.name)
    and every tenant in result { tenants.has(tenant) }
  claim in_sparing_order(result)

  var inside = List<Tenant>()
  for at, tenant in tenants {
    invariant room_without(space, inside, branch) == room_without(space, tenants[..at], branch)
    invariant inside.all_distinct(each => each.name)
      and every each in inside { tenants[..at].has(each) }

    if tenant.spots.any(spot => space.layout.branch_at(spot.location, depth) == branch) {
      inside.push(tenant)
    }
  }

  inside.sort_by(tenant => right_to_stay(tenant))
  inside
}

// A tenant with a lower key is spared sooner: the more important, then the larger, then the older.
fn right_to_stay(tenant: Tenant) -> (i128, Int, Int) {
  (-i128(tenant.priority), -tenant.spots.size, tenant.arrival)
}

// Of the branches that have enough room in the trial, returns the first that costs least to clear.
fn cheapest_branch(space: Space, lesser: [Tenant], trial: Trial) -> Size? {
  proved require trial.room.size == space.room.size
  claim if result is some(branch) {
    branch < trial.room.size and trial.room[branch] >= trial.size
  } else {
    every room in trial.room { room < trial.size }
  }

  stakes = stakes_by_branch(space, lesser, trial)
  var roomy = List<Size>()
  for branch, room in trial.room {
    if room >= trial.size { roomy.push(branch) }
  }

  try roomy.min_by(branch => cost_to_clear(lesser, stakes[branch], trial.room[branch] - trial.size))
}

// How many places a tenant has in one branch. `tenant` is a position in the lesser tenants.
data Stake { tenant: Size, places: Size }

// Leaves out the branches that could never have enough room.
fn stakes_by_branch(space: Space, lesser: [Tenant], trial: Trial) -> List<List<Stake>> {
  var stakes = List.filled(trial.room.size, List<Stake>())
  for at, tenant in lesser {
    for spot in tenant.spots {
      branch = space.layout.branch_at(spot.location, trial.depth) else continue
      if trial.room[branch] < trial.size { continue }

      if edit stakes[branch].last() is some(stake) and stake.tenant == at {
        stake.places += 1
      } else {
        stakes[branch].push(Stake { tenant: at, places: 1 })
      }
    }
  }

  stakes
}

// Costs compare field by field. A group leaves whole, so `members` counts those outside the branch.
data Cost { top_priority: Int, members: Int, groups: Int }

Cost is Ordered

// `surplus` is the number of places that would be left over if every lesser tenant left.
fn cost_to_clear(lesser: [Tenant], stakes: [Stake], surplus: Int) -> Cost {
  var cost = Cost { top_priority: Int.min_value(), members: 0, groups: 0 }, left_over = surplus
  for stake in stakes.sorted_by(stake => right_to_stay(lesser[stake.tenant])) {
    if stake.places <= left_over {
      left_over -= stake.places
      continue
    }

    tenant = lesser[stake.tenant]
    cost.top_priority = max(cost.top_priority, tenant.priority)
    cost.members += tenant.spots.size
    cost.groups += 1
  }

  cost
}
