// Chooses the branch for a new group.

import ./layout { inside_one_part, root }
import ./space { Space, outer_has_more_room }

// No branch on a narrower level has room for `size`. Of those on this one that have, none is nearer
// to `near`, and none that's as near is snugger. All are equally near to the root, so the nearest
// to that is the *tightest* branch.
pub spec fn is_nearest(space: Space, branch: Size, size: Int, near: Size) -> Bool {
  layout = space.layout
  branch < space.room.size and space.room[branch] >= size and every other, room in space.room {
    if room >= size {
      layout.depth(other) < layout.depth(branch)
        or (layout.depth(other) == layout.depth(branch)
          and not layout.is_nearer(other, branch, near)
          and (layout.is_nearer(branch, other, near) or not is_snugger(space, other, branch)))
    }
  }
}

// The branch has less room than the other, or as much and was added first.
pub spec fn is_snugger(space: Space, branch: Size, other: Size) -> Bool {
  require branch < space.room.size and other < space.room.size

  space.room[branch] < space.room[other]
    or (space.room[branch] == space.room[other] and branch < other)
}

// The branch is at `depth` in `outer`, and has room for `size`.
spec fn fits_inside(space: Space, branch: Size, outer: Size, depth: Size, size: Int) -> Bool {
  space.layout.is_inside(branch, outer)
    and space.layout.depth(branch) == depth
    and space.room[branch] >= size
}

// Returns the tightest branch that has room for `size`, at depth `widest` or deeper.
pub fn tightest_branch(space: Space, size: Int, widest: Size) -> Size? {
  claim if result is some(branch) {
    is_nearest(space, branch, size, root) and space.layout.depth(branch) >= widest
  } else {
    every branch, room in space.room { space.layout.depth(branch) < widest or room < size }
  }

  for depth in reverse widest..space.layout.levels.size {
    if snuggest(space.room, space.layout.levels[depth], size) is some(branch) { return branch }
  }

  none
}

// Returns the branch that's nearest to `near`, of those on the tightest one's level that have room
// for `size`. Of equally near ones, it's the first with the least room.
pub fn nearest_branch(space: Space, size: Int, tightest: Size, near: Size) -> Size {
  proved require is_nearest(space, tightest, size, root) and near < space.room.size
  claim is_nearest(space, result, size, near)
  claim space.layout.depth(result) == space.layout.depth(tightest)
  claim if near == root { result == tightest }

  around_tightest = space.layout.locations[tightest].lineage
  depth = space.layout.locations[tightest].path.size
  around_near = space.layout.locations[near].lineage.first_items(depth + 1)
  for at, outer in reverse around_near {
    // The locations that are done have no such branch.
    invariant every done in at..around_near.size {
      every other in 0..space.room.size {
        not fits_inside(space, other, around_near[done], depth, size)
      }
    }

    // Nothing on its level is snugger, so there's no need to search a location that has it.
    if outer == around_tightest[at] { break }
    if snuggest_inside(space, outer, depth, size) is some(branch) { return branch }
  }

  tightest
}

// Of the branches at `depth` in `outer` that have room for `size`, returns the first with the least
// room.
fn snuggest_inside(space: Space, outer: Size, depth: Size, size: Int) -> Size? {
  proved require outer < space.room.size and space.layout.depth(outer) <= depth
  decreases depth - space.layout.depth(outer)
  claim terminates
  claim if result is some(best) { fits_inside(space, best, outer, depth, size) }
  claim every other in 0..space.room.size {
    if fits_inside(space, other, outer, depth, size) {
      result is some(best) and not is_snugger(space, other, best)
    }
  }

  prove every other in 0..space.room.size {
    if space.layout.is_inside(other, outer) { space.room[other] <= space.room[outer] }
  } by {
    outer_has_more_room(space, other, outer)
  }

  prove every other in 0..space.room.size {
    (space.layout.is_inside(other, outer) and other != outer)
      == any part in space.layout.locations[outer].parts { space.layout.is_inside(other, part) }
  } by {
    inside_one_part(space.layout, other, outer)
  }

  if space.room[outer] < size { return none }
  location = space.layout.locations[outer]
  if location.path.size == depth { return outer }
  if location.path.size + 1 == depth { return snuggest(space.room, location.parts, size) }

  var best: Size? = none
  for at, part in location.parts {
    invariant if best is some(so_far) { fits_inside(space, so_far, outer, depth, size) }
    invariant every done in location.parts[..at] {
      every other in 0..space.room.size {
        if fits_inside(space, other, done, depth, size) {
          best is some(so_far) and not is_snugger(space, other, so_far)
        }
      }
    }

    // allow(deep-input): each call goes one level down the tree
    branch = snuggest_inside(space, part, depth, size) else continue
    if best is some(so_far) and (space.room[so_far], so_far) < (space.room[branch], branch) {
      continue
    }

    best = branch
  }

  best
}

// Of the branches that have room for `size`, returns the first with the least room.
pub fn snuggest(room: [Size], branches: [Size], size: Int) -> Size? {
  proved require every branch in branches { branch < room.size }
  claim if result is some(best) { branches.has(best) and room[best] >= size }
  claim every branch in branches {
    if room[branch] >= size { result is some(best) and room[best] <= room[branch] }
  }

  claim if result is some(best) and branches.is_sorted() {
    every branch in branches { room[branch] != room[best] or best <= branch }
  }

  var best: Size? = none
  for branch in branches {
    if room[branch] == size { return branch }
    if room[branch] < size or (best is some(so_far) and room[so_far] <= room[branch]) { continue }
    best = branch
  }

  best
}
