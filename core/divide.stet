// Divides a group among the parts of its branch, down to a place for each member.

import ./fit { snuggest }
import ./layout { inside_one_part }
import ./space { Space, Spot, room_in }

// The spots pass over no free place that has a lower number in the same location.
pub spec fn are_lowest_free(space: Space, spots: [Spot]) -> Bool {
  every spot in spots {
    every lower: Spot {
      if lower.location == spot.location and lower.number < spot.number and space.is_free(lower) {
        spots.has(lower)
      }
    }
  }
}

// Returns `count` free and open places in a branch. The location's own places go first, since no
// group that needs a narrower branch can use them.
pub fn pick_spots(space: Space, branch: Size, count: Size) -> List<Spot> {
  proved require branch < space.room.size and count <= space.room[branch]
  decreases space.layout.levels.size - space.layout.depth(branch)
  claim terminates
  claim result.size == count and result.all_distinct(spot => spot)
  claim every spot in result {
    space.is_free(spot) and space.layout.is_open_inside(spot.location, branch)
  }

  claim are_lowest_free(space, result)

  own = space.places[branch]
  own_count = if space.layout.locations[branch].is_open { min(count, own.free) } else { 0 }
  var spots = own.first_free(own_count).map(number => Spot { location: branch, number })
  shares = share_out(space.room, space.layout.locations[branch].parts, count - spots.size)
  for at, share in shares {
    invariant spots.size == own_count + shares[..at].sum(done => done.count)
    invariant are_lowest_free(space, spots)

    invariant every spot in spots {
      every later in at..shares.size {
        not space.layout.is_inside(spot.location, shares[later].part)
      }
    }

    prove every id: Size {
      if space.layout.is_inside(id, share.part) {
        space.layout.is_inside(id, branch) and every later in at + 1..shares.size {
          not space.layout.is_inside(id, shares[later].part)
        }
      }
    } by {
      inside_one_part(space.layout, id, branch)
    }

    // allow(deep-input): each call goes one level down the tree
    spots.append(pick_spots(space, share.part, share.count))
  }

  spots
}

// How many of the members go to one part of a branch.
data Share { part: Size, count: Size }

// Divides `count` members among as few parts as possible. It fills the roomiest parts until one
// part can hold the rest, and gives those to the snuggest that can.
fn share_out(room: [Size], parts: [Size], count: Size) -> List<Share> {
  proved require parts.all_distinct(part => part) and every part in parts { part < room.size }
  proved require count <= room_in(room, parts)
  claim result.sum(share => share.count) == count and result.all_distinct(share => share.part)
  claim every share in result { parts.has(share.part) and share.count <= room[share.part] }

  var shares = List<Share>(), left = count
  if left == 0 { return shares }

  // Sorting a great many parts would be most of a small group's time. With fewer parts, or a larger
  // group, a shortlist costs more than it saves.
  is_worth_a_shortlist = parts.size > max(64, 4 * count)
  candidates = if is_worth_a_shortlist { shortlist(room, parts, count) } else { copy parts }
  roomiest_first = candidates.sorted_by(part => -room[part])
  for at, part in roomiest_first {
    invariant 0 < left <= room_in(room, roomiest_first[at..])
    invariant shares.sum(share => share.count) + left == count and shares.size == at
    invariant every i, share in shares {
      share.part == roomiest_first[i] and share.count == room[share.part]
    }

    if room[part] >= left {
      last = snuggest(room, roomiest_first[at..], left) else never
      shares.push(Share { part: last, count: left })
      break
    }

    shares.push(Share { part, count: room[part] })
    left -= room[part]
  }

  shares
}

// Returns the parts that `share_out` might give some of `count` members to, in their order.
fn shortlist(room: [Size], parts: [Size], count: Size) -> List<Size> {
  proved require parts.all_distinct(part => part) and every part in parts { part < room.size }
  proved require 0 < count <= room_in(room, parts)
  claim result.all_distinct(part => part) and every part in result { parts.has(part) }
  claim count <= room_in(room, result)

  // Parts with equal room are used in their order, so once some could hold everyone, the later ones
  // aren't needed. For each amount of room, this is how many members those so far couldn't hold.
  var wanted = List.filled(count, Int(count)), kept = List<Size>()
  wanted[0] = 0
  for at, part in parts {
    invariant kept.all_distinct(each => each) and every each in kept { parts[..at].has(each) }
    invariant wanted.size == count
      and every free in 1..count { count - wanted[free] <= room_in(room, kept) }
    invariant min(count, room_in(room, parts[..at])) <= room_in(room, kept)

    free = room[part]

    // If any part can hold everyone, `share_out` uses just the snuggest that can, and none before
    // this one could. That happens when the branch's own places, or members that stay put in a
    // move, leave only a few to divide.
    if free >= count { return [snuggest(room, parts[at..], count) else never] }
    if wanted[free] <= 0 { continue }

    wanted[free] -= free
    kept.push(part)
  }

  kept
}
