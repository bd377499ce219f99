part of space

// A location is in at most one of a branch's parts, so their room changes only once.
proof fn parts_follow(
  layout: Layout,
  was: [Size],
  now: [Size],
  id: Size,
  change: Int,
  branch: Size,
) {
  require was.size == layout.locations.size, now.size == was.size, id < was.size, branch < was.size
  require every other in 0..was.size {
    now[other] == was[other] + if layout.is_inside(id, other) { change } else { 0 }
  }

  spec parts = layout.locations[branch].parts
  claim room_in(now, parts)
    == room_in(was, parts) + if layout.is_inside(id, branch) and branch != id { change } else { 0 }

  inside_one_part(layout, id, branch)
  if parts.find_where(part => layout.is_inside(id, part)) is some(at) {
    sum_differs_at(parts, at, part => Int(now.get(part) else 0), part => Int(was.get(part) else 0))
  }
}

// The running count of a branch's room is the number of free and open places inside it.
pub proof fn room_is_free_inside(space: Space, branch: Size) {
  require branch < space.room.size
  decreases space.layout.levels.size - space.layout.depth(branch)
  claim space.room[branch] == space.free_inside(branch, space.room.size)

  spec parts = space.layout.locations[branch].parts
  prove every part in parts { space.room[part] == space.free_inside(part, space.room.size) } by {
    room_is_free_inside(space, part)
  }

  free_inside_by_parts(space, branch, space.room.size)
}

proof fn free_inside_by_parts(space: Space, branch: Size, end: Size) {
  require branch < space.room.size, end <= space.room.size
  decreases end

  spec parts = space.layout.locations[branch].parts
  claim space.free_inside(branch, end)
    == parts.sum(part => space.free_inside(part, end))
      + if branch < end { open_and_free(space.layout, space.places, branch) } else { 0 }

  if end > 0 {
    free_inside_by_parts(space, branch, end - 1)
    inside_one_part(space.layout, end - 1, branch)
    if parts.find_where(part => space.layout.is_inside(end - 1, part)) is some(at) {
      sum_differs_at(
        parts,
        at,
        part => space.free_inside(part, end),
        part => space.free_inside(part, end - 1),
      )
    } else {
      sum_same(
        parts,
        part => space.free_inside(part, end),
        part => space.free_inside(part, end - 1),
      )
    }
  }
}

// A branch has at least the room of any that's inside it.
pub proof fn outer_has_more_room(space: Space, inner: Size, outer: Size) {
  require inner < space.room.size, space.layout.is_inside(inner, outer)
  claim outer < space.room.size and space.room[inner] <= space.room[outer]

  room_is_free_inside(space, inner)
  room_is_free_inside(space, outer)
  prove every id: Size {
    if space.layout.is_inside(id, inner) { space.layout.is_inside(id, outer) }
  }
}

// A branch has the free places of each open location inside it, and lacks the taken ones.
proof fn room_is_within_capacity(space: Space, id: Size) {
  require id < space.room.size

  spec own = space.places[id]
  claim every branch in space.layout.locations[id].lineage {
    if space.layout.is_open(id) {
      own.free <= space.room[branch] <= space.total_capacity() - (own.capacity - own.free)
    }
  } by {
    room_is_free_inside(space, branch)
    free_inside_is_within_capacity(space, id, branch, space.room.size)
  }
}

proof fn free_inside_is_within_capacity(space: Space, id: Size, branch: Size, end: Size) {
  require space.layout.is_open_inside(id, branch), end <= space.room.size
  decreases end

  spec own = space.places[id]
  spec capacity = space.places[..end].sum(places => places.capacity)
  claim if id < end {
    own.free <= space.free_inside(branch, end) <= capacity - (own.capacity - own.free)
  } else {
    space.free_inside(branch, end) <= capacity
  }

  if end > 0 { free_inside_is_within_capacity(space, id, branch, end - 1) }
}
