// Chooses the branch for a group, and the places in that branch.

import ./layout { inside_one_part, root }
import ./space { Space, Spot, outer_has_more_room, room_in }

// No branch on a narrower level has room for `size`. Of those on this one that have, none is nearer
// to `near`, and none that's as near is snugger. All are equally near to the root, so the nearest
// to that is the *tightest* branch.
pub spec fn is_nearest(space: Space, branch: Size, size: Int, near: Size) -> Bool {
  layout = space.layout
  branch < space.room.size and space.room[branch] >= size and every other, room in space.room {
    if room >= size {
      layout.depth(other) < layout.depth(branch)
        or (layout.depth(other) == layout.depth(branch)
          and not layout.is_nearer(other, branch, near)
          and (layout.is_nearer(branch, other, near) or not is_snugger(space, other, branch)))
    }
  }
}

// The branch has less room than the other, or as much and was added first.
pub spec fn is_snugger(space: Space, branch: Size, other: Size) -> Bool {
  require branch < space.room.size and other < space.room.size

  space.room[branch] < space.room[other]
    or (space.room[branch] == space.room[other] and branch < other)
}

// The branch is at `depth` in `outer`, and has room for `size`.
spec fn fits_inside(space: Space, branch: Size, outer: Size, depth: Size, size: Int) -> Bool {
  space.layout.is_inside(branch, outer)
    and space.layout.depth(branch) == depth
    and space.room[branch] >= size
}

// The spots pass over no free place that has a lower number in the same location.
pub spec fn are_lowest_free(space: Space, spots: [Spot]) -> Bool {
  every spot in spots {
    every lower: Spot {
      if lower.location == spot.location and lower.number < spot.number and space.is_free(lower) {
        spots.has(lower)
      }
    }
  }
}

// Returns the tightest branch that has room for `size`, at depth `widest` or deeper.
pub fn tightest_branch(space: Space, size: Int, widest: Size) -> Size? {
  claim if result is some(branch) {
    is_nearest(space, branch, size, root) and space.layout.depth(branch) >= widest
  } else {
    every branch, room in space.room { space.layout.depth(branch) < widest or room < size }
  }

  for depth in reverse widest..space.layout.levels.size {
    if snuggest(space.room, space.layout.levels[depth], size) is some(branch) { return branch }
  }

  none
}

// Returns the branch that's nearest to `near`, of those on the tightest one's level that have room
// for `size`. Of equally near ones, it's the first with the least room.
pub fn nearest_branch(space: Space, size: Int, tightest: Size, near: Size) -> Size {
  proved require is_nearest(space, tightest, size, root) and near < space.room.size
  claim is_nearest(space, result, size, near)
  claim space.layout.depth(result) == space.layout.depth(tightest)
  claim if near == root { result == tightest }

  around_tightest = space.layout.locations[tightest].lineage
  depth = space.layout.locations[tightest].path.size
  around_near = space.layout.locations[near].lineage.first_items(depth + 1)
  for at, outer in reverse around_near {
    // The locations that are done have no such branch.
    invariant every done in at..around_near.size {
      every other in 0..space.room.size {
        not fits_inside(space, other, around_near[done], depth, size)
      }
    }

    // Nothing on its level is snugger, so there's no need to search a location that has it.
    if outer == around_tightest[at] { break }
    if snuggest_inside(space, outer, depth, size) is some(branch) { return branch }
  }

  tightest
}

// Of the branches at `depth` in `outer` that have room for `size`, returns the first with the least
// room.
fn snuggest_inside(space: Space, outer: Size, depth: Size, size: Int) -> Size? {
  proved require outer < space.room.size and space.layout.depth(outer) <= depth
  decreases depth - space.layout.depth(outer)
  claim terminates
  claim if result is some(best) { fits_inside(space, best, outer, depth, size) }
  claim every other in 0..space.room.size {
    if fits_inside(space, other, outer, depth, size) {
      result is some(best) and not is_snugger(space, other, best)
    }
  }

  prove every other in 0..space.room.size {
    if space.layout.is_inside(other, outer) { space.room[other] <= space.room[outer] }
  } by {
    outer_has_more_room(space, other, outer)
  }

  prove every other in 0..space.room.size {
    (space.layout.is_inside(other, outer) and other != outer)
      == any part in space.layout.locations[outer].parts { space.layout.is_inside(other, part) }
  } by {
    inside_one_part(space.layout, other, outer)
  }

  if space.room[outer] < size { return none }
  location = space.layout.locations[outer]
  if location.path.size == depth { return outer }
  if location.path.size + 1 == depth { return snuggest(space.room, location.parts, size) }

  var best: Size? = none
  for at, part in location.parts {
    invariant if best is some(so_far) { fits_inside(space, so_far, outer, depth, size) }
    invariant every done in location.parts[..at] {
      every other in 0..space.room.size {
        if fits_inside(space, other, done, depth, size) {
          best is some(so_far) and not is_snugger(space, other, so_far)
        }
      }
    }

    // allow(deep-input): each call goes one level down the tree
    branch = snuggest_inside(space, part, depth, size) else continue
    if best is some(so_far) and (space.room[so_far], so_far) < (space.room[branch], branch) {
      continue
    }

    best = branch
  }

  best
}

// Of the branches that have room for `size`, returns the first with the least room.
fn snuggest(room: [Size], branches: [Size], size: Int) -> Size? {
  proved require every branch in branches { branch < room.size }
  claim if result is some(best) { branches.has(best) and room[best] >= size }
  claim every branch in branches {
    if room[branch] >= size { result is some(best) and room[best] <= room[branch] }
  }

  claim if result is some(best) and branches.is_sorted() {
    every branch in branches { room[branch] != room[best] or best <= branch }
  }

  var best: Size? = none
  for branch in branches {
    if room[branch] == size { return branch }
    if room[branch] < size or (best is some(so_far) and room[so_far] <= room[branch]) { continue }
    best = branch
  }

  best
}

// Returns `count` free and open places in a branch. The location's own places go first, since no
// group that needs a narrower branch can use them.
pub fn pick_spots(space: Space, branch: Size, count: Size) -> List<Spot> {
  proved require branch < space.room.size and count <= space.room[branch]
  decreases space.layout.levels.size - space.layout.depth(branch)
  claim terminates
  claim result.size == count and result.all_distinct(spot => spot)
  claim every spot in result {
    space.is_free(spot) and space.layout.is_open_inside(spot.location, branch)
  }

  claim are_lowest_free(space, result)

  own = space.places[branch]
  own_count = if space.layout.locations[branch].is_open { min(count, own.free) } else { 0 }
  var spots = own.first_free(own_count).map(number => Spot { location: branch, number })
  shares = share_out(space.room, space.layout.locations[branch].parts, count - spots.size)
  for at, share in shares {
    invariant spots.size == own_count + shares[..at].sum(done => done.count)
    invariant are_lowest_free(space, spots)

    invariant every spot in spots {
      every later in at..shares.size {
        not space.layout.is_inside(spot.location, shares[later].part)
      }
    }

    prove every id: Size {
      if space.layout.is_inside(id, share.part) {
        space.layout.is_inside(id, branch) and every later in at + 1..shares.size {
          not space.layout.is_inside(id, shares[later].part)
        }
      }
    } by {
      inside_one_part(space.layout, id, branch)
    }

    // allow(deep-input): each call goes one level down the tree
    spots.append(pick_spots(space, share.part, share.count))
  }

  spots
}

data Share { part: Size, count: Size }

// Divides `count` members among as few parts as possible. It fills the roomiest parts until one
// part can hold the rest, and gives those to the snuggest that can.
fn share_out(room: [Size], parts: [Size], count: Size) -> List<Share> {
  proved require parts.all_distinct(part => part) and every part in parts { part < room.size }
  proved require count <= room_in(room, parts)
  claim result.sum(share => share.count) == count and result.all_distinct(share => share.part)
  claim every share in result { parts.has(share.part) and share.count <= room[share.part] }

  var shares = List<Share>(), left = count
  if left == 0 { return shares }

  // Sorting a great many parts would be most of a small group's time. With fewer parts, or a larger
  // group, a shortlist costs more than it saves.
  is_worth_a_shortlist = parts.size > max(64, 4 * count)
  candidates = if is_worth_a_shortlist { shortlist(room, parts, count) } else { copy parts }
  roomiest_first = candidates.sorted_by(part => -room[part])
  for at, part in roomiest_first {
    invariant 0 < left <= room_in(room, roomiest_first[at..])
    invariant shares.sum(share => share.count) + left == count and shares.size == at
    invariant every i, share in shares {
      share.part == roomiest_first[i] and share.count == room[share.part]
    }

    if room[part] >= left {
      last = snuggest(room, roomiest_first[at..], left) else never
      shares.push(Share { part: last, count: left })
      break
    }

    shares.push(Share { part, count: room[part] })
    left -= room[part]
  }

  shares
}

// Returns the parts that `share_out` might give some of `count` members to, in their order.
fn shortlist(room: [Size], parts: [Size], count: Size) -> List<Size> {
  proved require parts.all_distinct(part => part) and every part in parts { part < room.size }
  proved require 0 < count <= room_in(room, parts)
  claim result.all_distinct(part => part) and every part in result { parts.has(part) }
  claim count <= room_in(room, result)

  // Parts with equal room are used in their order, so once some could hold everyone, the later ones
  // aren't needed. For each amount of room, this is how many members those so far couldn't hold.
  var wanted = List.filled(count, Int(count)), kept = List<Size>()
  wanted[0] = 0
  for at, part in parts {
    invariant kept.all_distinct(each => each) and every each in kept { parts[..at].has(each) }
    invariant wanted.size == count
      and every free in 1..count { count - wanted[free] <= room_in(room, kept) }
    invariant min(count, room_in(room, parts[..at])) <= room_in(room, kept)

    free = room[part]
    if free >= count { return [snuggest(room, parts[at..], count) else never] }
    if wanted[free] <= 0 { continue }

    wanted[free] -= free
    kept.push(part)
  }

  kept
}
