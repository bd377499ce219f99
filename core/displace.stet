// Chooses the groups that would have to leave to make room for a more important one.

import ./layout { Layout }
import ./roster { Roster, Tenant }
import ./space { Space, share_in }
import ./spare {
  Trial, in_sparing_order, live_in, makes_room, needs_priority, room_below, room_without,
  spare_the_rest,
}

part proofs/displace

pub spec fn lesser_tenants(roster: Roster, priority: Int) -> [Tenant] {
  roster.tenants.values().filter(tenant => tenant.priority < priority)
}

// Returns tenants below `priority` whose leaving would give a branch at `depth` room for `size`, or
// none if even all of them wouldn't.
pub fn who_must_leave(roster: Roster, priority: Int, size: Int, depth: Size) -> List<Tenant>? {
  proved require size > 0 and not makes_room(roster.space, [], size, depth)
  claim (result is none)
    == not makes_room(roster.space, lesser_tenants(roster, priority), size, depth)
  claim if result is some(leaving) {
    leaving.all_distinct(tenant => tenant.name)
      and (every tenant in leaving {
        roster.tenants.get(tenant.name) == tenant and tenant.priority < priority
      })
      and makes_room(roster.space, leaving, size, depth)
      and every at in 0..leaving.size {
        not makes_room(roster.space, leaving.without(at), size, depth)
      }
  }

  claim if result is some(leaving) { in_sparing_order(leaving) }
  claim if result is some(leaving) {
    every tenant in leaving {
      not makes_room(roster.space, lesser_tenants(roster, tenant.priority), size, depth)
    }
  }

  space = roster.space
  var lesser = roster.tenants.values()
  lesser.retain(tenant => tenant.priority < priority)

  // A level that can't have room ends the search, since its branches hold all the narrower ones.
  var cheapest = try cheapest_plan(space, lesser, size, depth)
  for narrower in depth + 1..space.layout.levels.size {
    plan = cheapest_plan(space, lesser, size, narrower) else break

    // Closeness counts after priority and members, and before the number of groups.
    if plan.loss <= cheapest.loss { cheapest = plan }
  }

  spare_the_rest(space, cheapest.leaving.map(stake => lesser[stake.tenant]), size, depth)
}

// A tenant with a lower key is spared sooner: the more important, then the larger, then the older.
fn right_to_stay(tenant: Tenant) -> (i128, Int, Int) {
  (-i128(tenant.priority), -tenant.spots.size, tenant.arrival)
}

// Of the branches at `depth` that could have room for `size`, returns the plan for the first that
// costs least to clear.
fn cheapest_plan(space: Space, lesser: [Tenant], size: Int, depth: Size) -> Plan? {
  proved require size > 0 and live_in(space, lesser)

  trial = Trial.new(space, lesser, size, depth)
  stakes = stakes_by_branch(space, lesser, trial)
  var cheapest: Plan? = none
  for branch, room in trial.room {
    if room < size { continue }

    plan = plan_for_branch(lesser, stakes[branch], size - space.room[branch], room - size)
    if cheapest is some(so_far) and not plan.is_cheaper_than(so_far) { continue }
    cheapest = plan
  }

  cheapest
}

// How many places a tenant has in one branch. `tenant` is a position in the lesser tenants.
data Stake { tenant: Size, places: Size }

// How many of the places belong to tenants of this priority or a higher one.
spec fn staked_from(lesser: [Tenant], stakes: [Stake], priority: Int) -> Int {
  stakes.sum(stake => {
    if lesser.get(stake.tenant) is some(tenant) and tenant.priority >= priority {
      stake.places
    } else {
      0
    }
  })
}

// How many places in a branch belong to tenants of this priority or a higher one.
spec fn share_from(layout: Layout, tenants: [Tenant], priority: Int, branch: Size) -> Int {
  tenants.sum(tenant => if tenant.priority >= priority {
    share_in(layout, tenant.spots, branch)
  } else {
    0
  })
}

// Leaves out the branches that could never have enough room.
fn stakes_by_branch(space: Space, lesser: [Tenant], trial: Trial) -> List<List<Stake>> {
  proved require trial.shows(space, lesser) and trial.size > 0 and live_in(space, lesser)
  claim result.size == trial.room.size
  claim every list in result {
    every stake in list { stake.tenant < lesser.size }
  }

  claim every branch, room in trial.room {
    room < trial.size or every priority: Int {
      staked_from(lesser, result[branch], priority)
        == share_from(space.layout, lesser, priority, branch)
    }
  }

  var stakes = List.filled(trial.room.size, List<Stake>())
  for at, tenant in lesser {
    invariant stakes.size == trial.room.size
    invariant every list in stakes {
      every stake in list { stake.tenant < lesser.size }
    }

    invariant every branch, room in trial.room {
      room < trial.size or every priority: Int {
        staked_from(lesser, stakes[branch], priority)
          == share_from(space.layout, lesser[..at], priority, branch)
      }
    }

    for done, spot in tenant.spots {
      invariant stakes.size == trial.room.size
      invariant every list in stakes {
        every stake in list { stake.tenant < lesser.size }
      }

      invariant every branch, room in trial.room {
        room < trial.size or every priority: Int {
          staked_from(lesser, stakes[branch], priority)
            == share_from(space.layout, lesser[..at], priority, branch)
              + if tenant.priority >= priority {
                share_in(space.layout, tenant.spots[..done], branch)
              } else {
                0
              }
        }
      }

      branch = space.layout.branch_at(spot.location, trial.depth) else continue
      if trial.room[branch] < trial.size { continue }

      if edit stakes[branch].last() is some(stake) and stake.tenant == at {
        stake.places += 1
      } else {
        stakes[branch].push(Stake { tenant: at, places: 1 })
      }
    }
  }

  stakes
}

// Plans for a branch that lacks `shortfall` places, and would have `surplus` left over if all its
// lesser tenants left.
fn plan_for_branch(lesser: [Tenant], stakes: [Stake], shortfall: Int, surplus: Int) -> Plan {
  proved require surplus >= 0 and every stake in stakes { stake.tenant < lesser.size }

  plan = plan_of(lesser, not_spared(lesser, stakes, surplus))

  // Larger tenants are spared first, so one of them may have fewer members than all that weren't.
  enough_alone = stakes.filter(stake => {
    tenant = lesser[stake.tenant]
    stake.places >= shortfall
      and tenant.priority <= plan.loss.top_priority
      and tenant.spots.size < plan.loss.members
  })

  smallest = enough_alone.min_by(
    stake => (lesser[stake.tenant].spots.size, -i128(lesser[stake.tenant].arrival))
  ) else return plan
  plan_of(lesser, [smallest])
}

// Gives each tenant in a branch its chance to stay, and returns those that can't, in that order.
fn not_spared(lesser: [Tenant], stakes: [Stake], surplus: Int) -> List<Stake> {
  proved require surplus >= 0 and every stake in stakes { stake.tenant < lesser.size }

  var leaving = List<Stake>(), left_over = surplus
  for stake in stakes.sorted_by(stake => right_to_stay(lesser[stake.tenant])) {
    if stake.places <= left_over { left_over -= stake.places } else { leaving.push(stake) }
  }

  leaving
}

// Who would leave to make the room in one branch, in sparing order.
data Plan { leaving: List<Stake>, loss: Loss }

// Losses compare field by field. A group leaves whole, so `members` counts those outside the
// branch.
data Loss { top_priority: Int, members: i128 }

Loss is Ordered

// Compares two plans for branches on one level.
fn Plan.is_cheaper_than(self, other: Plan) -> Bool {
  (@loss, @leaving.size) < (other.loss, other.leaving.size)
}

fn plan_of(lesser: [Tenant], take leaving: List<Stake>) -> Plan {
  proved require every stake in leaving { stake.tenant < lesser.size }

  var loss = Loss { top_priority: Int.min_value(), members: 0 }
  for stake in leaving {
    tenant = lesser[stake.tenant]
    loss.top_priority = max(loss.top_priority, tenant.priority)
    loss.members += tenant.spots.size
  }

  Plan { leaving, loss }
}
