// Chooses the branch that a placed group moves to, and the places that it has there.

import ./divide { pick_spots }
import ./fit { is_snugger }
import ./layout { Layout }
import ./space { Space, Spot, stake_in }

// The branch's room and the group's own open places in it are enough for all the members.
pub spec fn can_hold(space: Space, spots: [Spot], branch: Size) -> Bool {
  branch < space.room.size
    and space.room[branch] + stake_in(space.layout, spots, branch) >= spots.size
}

// No branch on a narrower level can hold the group, and none on this one that can is preferred.
pub spec fn is_best_refuge(space: Space, spots: [Spot], branch: Size) -> Bool {
  can_hold(space, spots, branch) and every other in 0..space.room.size {
    if can_hold(space, spots, other) {
      space.layout.depth(other) < space.layout.depth(branch)
        or (space.layout.depth(other) == space.layout.depth(branch)
          and not is_preferred(space, spots, other, branch))
    }
  }
}

// The group has more open places in it than in the other, or as many and it's snugger.
spec fn is_preferred(space: Space, spots: [Spot], branch: Size, other: Size) -> Bool {
  require branch < space.room.size and other < space.room.size

  own = stake_in(space.layout, spots, branch)
  others_own = stake_in(space.layout, spots, other)
  if own != others_own { own > others_own } else { is_snugger(space, branch, other) }
}

// Returns the best branch at depth `widest` or deeper for the group that has these spots.
pub fn find_refuge(space: Space, spots: [Spot], widest: Size) -> Size? {
  proved require every spot in spots { spot.location < space.room.size }
  claim if result is some(branch) {
    is_best_refuge(space, spots, branch) and space.layout.depth(branch) >= widest
  } else {
    every branch in 0..space.room.size {
      space.layout.depth(branch) < widest or not can_hold(space, spots, branch)
    }
  }

  own = stake_in_each_branch(space.layout, spots)
  for depth in reverse widest..space.layout.levels.size {
    able =
      space.layout.levels[depth].filter(branch => space.room[branch] + own[branch] >= spots.size)
    if able.min_by(branch => (-own[branch], space.room[branch], branch)) is some(best) {
      return best
    }
  }

  none
}

// Returns the stake that the group with these spots has in each branch, by the branch's id.
fn stake_in_each_branch(layout: Layout, spots: [Spot]) -> List<Size> {
  proved require every spot in spots { spot.location < layout.locations.size }
  claim result.size == layout.locations.size
  claim every branch, stake in result { stake == stake_in(layout, spots, branch) }

  var stakes = List.filled(layout.locations.size, Size(0))
  for spot in spots {
    location = layout.locations[spot.location]
    if not location.is_open { continue }
    for branch in location.lineage { stakes[branch] += 1 }
  }

  stakes
}

// Returns the group's spots once it's in the branch. Members on open places there stay, and the
// others take new ones in their order.
pub fn gather_in(space: Space, spots: [Spot], branch: Size) -> List<Spot> {
  proved require can_hold(space, spots, branch)
  proved require spots.all_distinct(spot => spot) and every spot in spots { space.is_held(spot) }
  claim result.size == spots.size and result.all_distinct(spot => spot)
  claim every spot in result { space.layout.is_open_inside(spot.location, branch) }
  claim every at, spot in spots {
    if space.layout.is_open_inside(spot.location, branch) {
      result[at] == spot
    } else {
      space.is_free(result[at])
    }
  }

  // The places that they give up are closed or elsewhere, so they add nothing to the branch's room.
  moving = spots.size - spots.count(spot => can_stay(space.layout, spot, branch))
  prove moving == spots.size - stake_in(space.layout, spots, branch)
  fresh = pick_spots(space, branch, moving)

  var gathered = List<Spot>(), moved = 0
  for at, spot in spots {
    invariant gathered.size == at and gathered.all_distinct(each => each)
    invariant moved == at - stake_in(space.layout, spots[..at], branch) and moved <= fresh.size
    invariant every done, was in spots[..at] {
      if space.layout.is_open_inside(was.location, branch) {
        gathered[done] == was
      } else {
        fresh[..moved].has(gathered[done])
      }
    }

    if can_stay(space.layout, spot, branch) {
      prove not fresh.has(spot) and not gathered.has(spot)
      gathered.push(spot)
    } else {
      prove stake_in(space.layout, spots, branch)
        == stake_in(space.layout, spots[..at], branch)
          + stake_in(space.layout, spots[at + 1..], branch)
      prove not gathered.has(fresh[moved])
      gathered.push(fresh[moved])
      moved += 1
    }
  }

  gathered
}

fn can_stay(layout: Layout, spot: Spot, branch: Size) -> Bool {
  proved require spot.location < layout.locations.size
  claim result == layout.is_open_inside(spot.location, branch)

  layout.locations[spot.location].is_open and layout.lies_in(spot.location, branch)
}
