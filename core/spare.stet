// Works out which of some groups can stay, and still leave room for a new one.

import ./layout { Layout }
import ./roster { Tenant, in_sparing_order }
import ./space { Space, Spot, outer_has_more_room, stake_in }

part proofs/spare

// All of the tenants' places are in locations that the space has.
pub spec fn live_in(space: Space, tenants: [Tenant]) -> Bool {
  every tenant in tenants {
    every spot in tenant.spots { spot.location < space.room.size }
  }
}

pub spec fn members_of(tenants: [Tenant]) -> Int { tenants.sum(tenant => tenant.spots.size) }

// The room that a branch would have if these tenants left.
pub spec fn room_without(space: Space, leaving: [Tenant], branch: Size) -> Int {
  (space.room.get(branch) else 0)
    + leaving.sum(tenant => stake_in(space.layout, tenant.spots, branch))
}

// The room that a branch would have if just those of the tenants that are below `priority` left.
pub spec fn room_below(space: Space, tenants: [Tenant], priority: Int, branch: Size) -> Int {
  (space.room.get(branch) else 0) + tenants.sum(tenant => {
    if tenant.priority < priority { stake_in(space.layout, tenant.spots, branch) } else { 0 }
  })
}

// If these tenants left, some branch at `depth` would have room for `size`.
pub spec fn makes_room(space: Space, leaving: [Tenant], size: Int, depth: Int) -> Bool {
  any branch in 0..space.room.size {
    space.layout.depth(branch) == depth and room_without(space, leaving, branch) >= size
  }
}

// So it's enough to look at the widest level that a group accepts: if that has no room, then nor
// has any narrower one.
pub proof fn narrower_is_no_help(
  space: Space,
  leaving: [Tenant],
  size: Int,
  depth: Size,
  branch: Size,
) {
  require branch < space.room.size, space.layout.depth(branch) >= depth
  claim if room_without(space, leaving, branch) >= size { makes_room(space, leaving, size, depth) }

  spec outer = space.layout.locations[branch].lineage[depth]
  outer_has_more_room(space, branch, outer)
  prove every id: Size {
    if space.layout.is_inside(id, branch) { space.layout.is_inside(id, outer) }
  }
}

// This tenant's leaving alone would make the room, and its priority is no higher than the highest
// of `leaving`.
pub spec fn would_do_instead(
  space: Space,
  alone: Tenant,
  leaving: [Tenant],
  size: Int,
  depth: Int,
) -> Bool {
  makes_room(space, [alone], size, depth)
    and any tenant in leaving { alone.priority <= tenant.priority }
}

// Step 5 of a proposal. Gives each suspect a chance to stay, in their order, and returns those that
// have to leave.
pub fn spare_the_rest(space: Space, suspects: [Tenant], size: Int, depth: Size) -> List<Tenant> {
  proved require size > 0 and makes_room(space, suspects, size, depth)
  proved require suspects.all_distinct(tenant => tenant.name) and live_in(space, suspects)
  claim result.all_distinct(tenant => tenant.name)
    and every tenant in result { suspects.has(tenant) }
  claim makes_room(space, result, size, depth)
  claim members_of(result) <= members_of(suspects)
  claim every at in 0..result.size { not makes_room(space, result.without(at), size, depth) }
  claim if in_sparing_order(suspects) { in_sparing_order(result) }

  var trial = Trial.new(space, suspects, size, depth), leaving = List<Tenant>()
  for at, suspect in suspects {
    invariant trial.size == size and trial.depth == depth and trial.roomy > 0
    invariant trial.shows(space, leaving + suspects[at..])
    invariant members_of(leaving) <= members_of(suspects[..at])

    // Sparing a later suspect only takes room away, so one that had to leave still has to.
    invariant every tenant in leaving { trial.needs(space.layout, tenant) }

    spec before = trial.room
    trial.change(space.layout, suspect.spots, -1)
    if trial.roomy == 0 {
      prove every room in trial.room { room < size }
      trial.change(space.layout, suspect.spots, 1)
      prove trial.room == before
      leaving.push(suspect)
    }
  }

  proof roomy_makes_room(space, trial, leaving)
  leaving
}

// The room that each branch at one depth would have if some tenants left. It covers the whole
// level, since a group that leaves one branch may make room in another that it's spread over.
pub type Trial {
  pub readonly size: Int,
  pub readonly depth: Size,
  pub readonly room: List<Int>,  // By a branch's id. It's 0 for those at other depths.
  roomy: Int,
}
  claim @roomy == @room.count(room => room >= @size)

pub spec fn Trial.shows(self, space: Space, leaving: [Tenant]) -> Bool {
  @room.size == space.room.size and every branch, room in @room {
    room
      == if space.layout.depth(branch) == @depth { room_without(space, leaving, branch) } else { 0 }
  }
}

// No branch would have enough room if this tenant stayed.
spec fn Trial.needs(self, layout: Layout, tenant: Tenant) -> Bool {
  every branch, room in @room {
    layout.depth(branch) != @depth or room - stake_in(layout, tenant.spots, branch) < @size
  }
}

pub fn Trial.new(space: Space, leaving: [Tenant], size: Int, depth: Size) -> Trial {
  proved require live_in(space, leaving)
  claim result.size == size and result.depth == depth and result.shows(space, leaving)

  room = List.filled_by(space.room.size, branch => {
    if space.layout.locations[branch].path.size == depth { Int(space.room[branch]) } else { 0 }
  })

  var trial = Trial { size, depth, room, roomy: room.count(each => each >= size) }
  for at, tenant in leaving {
    invariant trial.size == size and trial.depth == depth and trial.shows(space, leaving[..at])

    trial.change(space.layout, tenant.spots, 1)
  }

  trial
}

// Counts the open spots as free if `change` is 1, or as taken again if it's -1.
fn Trial.change(edit self, layout: Layout, spots: [Spot], change: Int) {
  proved require @room.size == layout.locations.size and (change == 1 or change == -1)
  proved require every spot in spots { spot.location < layout.locations.size }
  claim @size == old @size and @depth == old @depth and @room.size == old @room.size
  claim every branch, was in old @room {
    @room[branch]
      == was
        + if layout.depth(branch) == @depth { change * stake_in(layout, spots, branch) } else { 0 }
  }

  for spot in spots {
    branch = layout.open_branch_at(spot.location, @depth) else continue
    room = @room[branch].checked_add(change) else panic("a tree has at most 2^56 places")
    @roomy += Int(room >= @size) - Int(@room[branch] >= @size)
    @room[branch] = room
  }
}
