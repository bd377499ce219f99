// Chooses the groups that would have to leave to make room for a more important one. NOTES.md gives
// the five steps, and these functions take them:
//
// 1. Find the branches that could have room: `cheapest_plan` goes through the levels, and
//    `cheapest_on_level` through the branches on each.
// 2. Make each branch's list, which is called a Plan here: `not_spared`.
// 3. See whether one group alone would do instead: `plan_for_branch`.
// 4. Choose a list: `cheapest_on_level` on each level, and `cheapest_plan` between the levels.
// 5. Give the groups on it a last chance to stay: `spare_the_rest`, in spare.stet.

import ./roster { Roster, Tenant, in_sparing_order, right_to_stay }
import ./space { Space, stake_in }
import ./spare {
  Trial, live_in, makes_room, members_of, narrower_is_no_help, room_below, room_without,
  spare_the_rest, would_do_instead,
}
import ./stakes {
  Stake, are_stakes_in, places_from, places_of, stake_from, stakes_by_branch, tenants_of,
}

part proofs/displace

// A branch's list: who would leave to make the room there, in sparing order.
data Plan { leaving: List<Stake>, loss: Loss }

// Losses compare field by field. A group leaves whole, so `members` counts those outside the
// branch.
data Loss { top_priority: Int, members: i128 }

Loss is Ordered

pub spec fn lesser_tenants(roster: Roster, priority: Int) -> [Tenant] {
  roster.tenants.values().filter(tenant => tenant.priority < priority)
}

// Returns tenants below `priority` whose leaving would give a branch at `depth` room for `size`, or
// none if even all of them wouldn't.
pub fn who_must_leave(roster: Roster, priority: Int, size: Int, depth: Size) -> List<Tenant>? {
  proved require size > 0 and not makes_room(roster.space, [], size, depth)
  claim (result is none)
    == not makes_room(roster.space, lesser_tenants(roster, priority), size, depth)
  claim if result is some(leaving) {
    leaving.all_distinct(tenant => tenant.name)
      and (every tenant in leaving {
        roster.tenants.get(tenant.name) == tenant and tenant.priority < priority
      })
      and makes_room(roster.space, leaving, size, depth)
      and every at in 0..leaving.size {
        not makes_room(roster.space, leaving.without(at), size, depth)
      }
  }

  claim if result is some(leaving) { in_sparing_order(leaving) }
  claim if result is some(leaving) {
    every tenant in leaving {
      not makes_room(roster.space, lesser_tenants(roster, tenant.priority), size, depth)
    }
  }

  claim if result is some(leaving) {
    every _, alone in roster.tenants {
      if would_do_instead(roster.space, alone, leaving, size, depth) {
        members_of(leaving) <= alone.spots.size
      }
    }
  }

  space = roster.space
  var lesser = roster.tenants.values()
  lesser.retain(tenant => tenant.priority < priority)

  plan = try cheapest_plan(space, lesser, size, depth)
  suspects = plan.leaving.map(stake => lesser[stake.tenant])
  prove suspects == tenants_of(lesser, plan.leaving)
  proof listed_once(lesser, plan.leaving)
  leaving = spare_the_rest(space, suspects, size, depth)

  // Everyone that's left came from the roster, by way of the lesser tenants.
  prove every tenant in lesser { roster.tenants.get(tenant.name) == tenant }
  prove every tenant in leaving { lesser.has(tenant) }
  prove every tenant in leaving {
    not makes_room(space, lesser_tenants(roster, tenant.priority), size, depth)
  } by {
    prove tenant.priority <= plan.loss.top_priority
    lesser_make_no_room(roster, priority, tenant.priority, size, depth)
  }

  prove every _, alone in roster.tenants {
    if would_do_instead(space, alone, leaving, size, depth) {
      members_of(leaving) <= alone.spots.size
    }
  } by {
    if would_do_instead(space, alone, leaving, size, depth) {
      prove alone.priority < priority and alone.priority <= plan.loss.top_priority
      prove lesser.has(alone)
      prove plan.loss.is_at_most(alone)
    }
  }

  leaving
}

// Steps 1 and 4. Of the branches at `depth` or deeper that could have room for `size`, returns the
// plan for the one that costs least to clear.
fn cheapest_plan(space: Space, lesser: [Tenant], size: Int, depth: Size) -> Plan? {
  proved require size > 0 and live_in(space, lesser) and not makes_room(space, [], size, depth)
  claim (result is not none) == makes_room(space, lesser, size, depth)
  claim if result is some(plan) {
    plan.is_of(lesser)
      and makes_room(space, tenants_of(lesser, plan.leaving), size, depth)
      and plan.loss.is_least_on_level(space, lesser, size, depth)
  }

  // A level that can't have room ends the search, since its branches hold all the narrower ones.
  var cheapest = try cheapest_on_level(space, lesser, size, depth)
  for narrower in depth + 1..space.layout.levels.size {
    invariant cheapest.loss.is_least_on_level(space, lesser, size, depth)

    plan = cheapest_on_level(space, lesser, size, narrower) else break
    proof outer_level_has_room(space, tenants_of(lesser, plan.leaving), size, depth, narrower)

    // Closeness counts after priority and members, and before the number of groups.
    if plan.loss <= cheapest.loss { cheapest = plan }
  }

  cheapest
}

// Steps 1 and 4, for the branches at just `depth`. Of equally cheap ones, it takes the first.
fn cheapest_on_level(space: Space, lesser: [Tenant], size: Int, depth: Size) -> Plan? {
  proved require size > 0 and live_in(space, lesser)
  claim (result is not none) == makes_room(space, lesser, size, depth)
  claim if result is some(plan) {
    plan.is_of(lesser) and makes_room(space, tenants_of(lesser, plan.leaving), size, depth)
  }

  claim if result is some(plan) and not makes_room(space, [], size, depth) {
    plan.loss.is_least_on_level(space, lesser, size, depth)
  }

  trial = Trial.new(space, lesser, size, depth)
  stakes = stakes_by_branch(space, lesser, trial)
  var cheapest: Plan? = none
  for branch, room in trial.room {
    invariant if cheapest is some(so_far) {
      so_far.is_of(lesser) and makes_room(space, tenants_of(lesser, so_far.leaving), size, depth)
    }

    invariant (cheapest is none) == every earlier in 0..branch { trial.room[earlier] < size }
    invariant every earlier in 0..branch {
      trial.room[earlier] < size
        or space.room[earlier] >= size
        or (cheapest is some(so_far) and so_far.loss.is_least_for(space, lesser, size, earlier))
    }

    if room < size { continue }

    proof all_are_staked(space, lesser, stakes[branch], branch)
    plan = plan_for_branch(lesser, stakes[branch], size - space.room[branch], room - size)
    proof stakes_are_room(space, lesser, plan.leaving, branch)
    prove if space.room[branch] < size { plan.loss.is_least_for(space, lesser, size, branch) } by {
      least_by_stakes(space, lesser, stakes[branch], branch, size, plan.loss)
    }

    if cheapest is some(so_far) and not plan.is_cheaper_than(so_far) { continue }
    cheapest = plan
  }

  prove every branch in 0..space.room.size {
    if cheapest is some(plan) and room_without(space, lesser, branch) < size {
      plan.loss.is_least_for(space, lesser, size, branch)
    }
  } by {
    if cheapest is some(plan) { never_cleared(space, lesser, branch, size, plan.loss) }
  }

  cheapest
}

// Step 2. Gives each tenant in a branch its chance to stay, in sparing order, and returns those
// that can't. The branch would have `surplus` places left over if they all left.
fn not_spared(lesser: [Tenant], stakes: [Stake], surplus: Int) -> List<Stake> {
  proved require surplus >= 0 and every stake in stakes { stake.tenant < lesser.size }
  proved require stakes.all_distinct(stake => stake.tenant)
  claim result.all_distinct(stake => stake.tenant) and every stake in result { stakes.has(stake) }
  claim in_sparing_order(tenants_of(lesser, result))
  claim places_of(result) >= places_of(stakes) - surplus

  // A priority is lost only if the surplus doesn't cover it and all those above it.
  claim every stake in result {
    places_from(lesser, stakes, lesser[stake.tenant].priority) > surplus
  }

  var leaving = List<Stake>(), left_over = surplus
  in_order = stakes.sorted_by(stake => right_to_stay(lesser[stake.tenant]))
  for at, stake in in_order {
    invariant left_over >= 0
    invariant places_of(leaving) + surplus - left_over == places_of(in_order[..at])
    invariant leaving.all_distinct(each => each.tenant)
      and every each in leaving { in_order[..at].has(each) }
    invariant in_sparing_order(tenants_of(lesser, leaving))
    invariant every each in leaving {
      places_from(lesser, in_order, lesser[each.tenant].priority) > surplus
    }

    prove places_from(lesser, in_order, lesser[stake.tenant].priority)
      >= places_of(in_order[..at + 1])
    if stake.places <= left_over { left_over -= stake.places } else { leaving.push(stake) }
  }

  leaving
}

// Step 3. Returns step 2's list for a branch that lacks `shortfall` places, or else one tenant that
// would make the room alone at less loss.
fn plan_for_branch(lesser: [Tenant], stakes: [Stake], shortfall: Int, surplus: Int) -> Plan {
  proved require surplus >= 0 and every stake in stakes { stake.tenant < lesser.size }
  proved require stakes.all_distinct(stake => stake.tenant)
  claim result.is_of(lesser) and every stake in result.leaving { stakes.has(stake) }
  claim places_of(result.leaving) >= min(shortfall, places_of(stakes) - surplus)
  claim every priority: Int {
    priority == Int.min_value()
      or priority > result.loss.top_priority
      or places_from(lesser, stakes, priority) > surplus
  }

  claim every stake in stakes {
    stake.places < shortfall
      or lesser[stake.tenant].priority < result.loss.top_priority
      or result.loss.is_at_most(lesser[stake.tenant])
  }

  plan = plan_of(lesser, not_spared(lesser, stakes, surplus))

  // Larger tenants are spared first, so one of them may have fewer members than all that weren't.
  enough_alone = stakes.filter(stake => {
    tenant = lesser[stake.tenant]
    stake.places >= shortfall
      and tenant.priority <= plan.loss.top_priority
      and tenant.spots.size < plan.loss.members
  })

  smallest = enough_alone.min_by(
    stake => (lesser[stake.tenant].spots.size, -i128(lesser[stake.tenant].arrival))
  ) else return plan
  plan_of(lesser, [smallest])
}

// Step 4's order, for two branches on one level: the lesser loss, and then the fewer groups.
fn Plan.is_cheaper_than(self, other: Plan) -> Bool {
  (@loss, @leaving.size) < (other.loss, other.leaving.size)
}

fn plan_of(lesser: [Tenant], take leaving: List<Stake>) -> Plan {
  proved require every stake in leaving { stake.tenant < lesser.size }
  claim result.leaving == old leaving
  claim result.loss.members == members_of(tenants_of(lesser, result.leaving))
  claim every stake in result.leaving { lesser[stake.tenant].priority <= result.loss.top_priority }
  claim result.loss.top_priority == Int.min_value()
    or any stake in result.leaving { lesser[stake.tenant].priority == result.loss.top_priority }

  var loss = Loss { top_priority: Int.min_value(), members: 0 }
  for stake in leaving {
    tenant = lesser[stake.tenant]
    loss.top_priority = max(loss.top_priority, tenant.priority)
    loss.members += tenant.spots.size
  }

  Plan { leaving, loss }
}

// The plan lists different ones of these tenants, in sparing order, and its loss covers them.
spec fn Plan.is_of(self, lesser: [Tenant]) -> Bool {
  @leaving.all_distinct(stake => stake.tenant)
    and (every stake in @leaving {
      stake.tenant < lesser.size and lesser[stake.tenant].priority <= @loss.top_priority
    })
    and in_sparing_order(tenants_of(lesser, @leaving))
    and @loss.members == members_of(tenants_of(lesser, @leaving))
}

// Losing just this tenant would be no better.
spec fn Loss.is_at_most(self, tenant: Tenant) -> Bool {
  @top_priority < tenant.priority
    or (@top_priority == tenant.priority and @members <= tenant.spots.size)
}

// Lower priorities couldn't give the branch room for `size`, and no one tenant could at less loss.
spec fn Loss.is_least_for(self, space: Space, lesser: [Tenant], size: Int, branch: Size) -> Bool {
  (every priority: Int {
    priority > @top_priority or room_below(space, lesser, priority, branch) < size
  })
    and every tenant in lesser {
      room_without(space, [tenant], branch) < size or @is_at_most(tenant)
    }
}

spec fn Loss.is_least_on_level(
  self,
  space: Space,
  lesser: [Tenant],
  size: Int,
  depth: Size,
) -> Bool {
  every branch in 0..space.room.size {
    space.layout.depth(branch) != depth or @is_least_for(space, lesser, size, branch)
  }
}
