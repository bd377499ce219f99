// The places of every location, and how many are free and open in each branch.

import ./layout { Layout, inside_one_part, root }
import ./places { Places }

part proofs/space

// A place, by the id of its location.
pub data Spot { location: Size, number: Size }

// Both lists are indexed by a location's id.
pub type Space {
  pub readonly layout: Layout,
  pub readonly places: List<Places>,
  pub readonly room: List<Size>,
}
  claim @places.size == @layout.locations.size and @room.size == @layout.locations.size
  // A branch's room is its location's own free places if it's open, plus the room of its parts.
  claim every id, location in @layout.locations {
    @room[id] == open_and_free(@layout, @places, id) + room_in(@room, location.parts)
  }
  claim @places.sum(places => places.capacity) <= Size.largest()

pub spec fn room_in(room: [Size], branches: [Size]) -> Int {
  branches.sum(branch => room.get(branch) else 0)
}

pub spec fn open_and_free(layout: Layout, places: [Places], id: Size) -> Int {
  if layout.is_open(id) and places.get(id) is some(own) { own.free } else { 0 }
}

// The free places of the open locations in a branch, or just of those whose ids are below `end`.
pub spec fn Space.free_inside(self, branch: Size, end: Int) -> Int {
  claim result >= 0

  if not 0 < end <= @places.size { return 0 }
  @free_inside(branch, end - 1)
    + if @layout.is_open_inside(end - 1, branch) { @places[end - 1].free } else { 0 }
}

pub spec fn Space.is_free(self, spot: Spot) -> Bool {
  spot.location < @places.size and @places[spot.location].is_free(spot.number)
}

pub spec fn Space.is_held(self, spot: Spot) -> Bool {
  spot.location < @places.size and @places[spot.location].is_held(spot.number)
}

// How many places the location at `path` has, free or taken, or none if there's no such location.
pub spec fn Space.capacity_at(self, path: List<Text>) -> Size? {
  @places[try @layout.find(path)].capacity
}

pub spec fn Space.total_capacity(self) -> Int { @places.sum(places => places.capacity) }

// Both have the same locations, with the same numbers of places, and the same ones are closed.
pub spec fn Space.has_shape_of(self, other: Space) -> Bool {
  identical(@layout, other.layout)
    and every id, places in @places { places.capacity == other.places[id].capacity }
}

// This has the earlier one's locations under the same ids. Any others are on the way to `path`, and
// aren't closed themselves.
pub spec fn Space.extends(self, earlier: Space, path: [Text]) -> Bool {
  @places.size >= earlier.places.size and every id, location in @layout.locations {
    if id < earlier.places.size {
      location.path == earlier.layout.locations[id].path
        and location.is_closed_itself == earlier.layout.locations[id].is_closed_itself
    } else {
      location.path.is_prefix_of(path) and not location.is_closed_itself
    }
  }
}

// A group's *stake* in a branch is how many of its spots are open and in it. That's the room that
// the branch gains if they're freed.
pub spec fn stake_in(layout: Layout, spots: [Spot], branch: Size) -> Int {
  spots.count(spot => layout.is_open_inside(spot.location, branch))
}

pub fn Space.new(max_depth: Size) -> Space {
  claim result.layout.levels.size == max_depth + 1
  claim every spot: Spot { not result.is_held(spot) }
  claim result.places.size == 1 and result.places[root].capacity == 0
  claim not result.layout.locations[root].is_closed_itself

  Space { layout: Layout.new(max_depth), places: [Places.new(0)], room: [0] }
}

// Returns the id of the location at `path`, after adding it and any outer ones that are missing.
pub fn Space.find_or_add(edit self, path: [Text]) -> Size {
  proved require path.size < @layout.levels.size
  claim result < @places.size and @layout.locations[result].path == path
  claim @layout.levels.size == old @layout.levels.size
  claim every spot: Spot { @is_held(spot) == (old self).is_held(spot) }
  claim @extends(old self, path) and @total_capacity() == (old self).total_capacity()
  claim every id, places in @places { places.capacity == ((old @places).get(id)?.capacity else 0) }

  var id: Size = root
  for depth, name in path {
    invariant id < @places.size and @layout.locations[id].path == path[..depth]

    id = @layout.find(path[..=depth]) else { @add_part(id, name) }
  }

  id
}

fn Space.add_part(edit self, parent: Size, name: Str) -> Size {
  proved require parent < @places.size
  proved require @layout.locations[parent].path.size + 1 < @layout.levels.size
  proved require every location in @layout.locations {
    location.path != @layout.locations[parent].path + [name]
  }

  claim result == old @places.size and @places.size == result + 1
  claim @layout.locations[result].path == (old @layout).locations[parent].path + [name]
  claim @layout.levels.size == old @layout.levels.size
  claim @places[result].capacity == 0 and @total_capacity() == (old self).total_capacity()
  claim not @layout.locations[result].is_closed_itself
  claim every id, was in old @layout.locations {
    identical(@places[id], (old @places)[id])
      and @layout.locations[id].path == was.path
      and @layout.locations[id].is_closed_itself == was.is_closed_itself
  }

  @places.push(Places.new(0))
  @room.push(0)
  prove every location in @layout.locations {
    room_in(@room, location.parts) == room_in(old @room, location.parts)
  }

  @layout.add_part(parent, name)
}

// Gives places to a location that has none yet.
pub fn Space.furnish(edit self, id: Size, capacity: Size) {
  proved require id < @places.size and @places[id].capacity == 0
  proved require @total_capacity() + capacity <= Size.largest()
  claim identical(@layout, old @layout)
  claim every spot: Spot { @is_held(spot) == (old self).is_held(spot) }
  claim @total_capacity() == (old self).total_capacity() + capacity
  claim every other, places in @places {
    places.capacity == if other == id { capacity } else { (old @places)[other].capacity }
  }

  proof room_is_within_capacity(self, id)
  @places[id] = Places.new(capacity)
  change_room(edit @room, @layout, id, capacity)
}

pub fn Space.hold(edit self, spots: [Spot]) {
  proved require spots.all_distinct(spot => spot) and every spot in spots { @is_free(spot) }
  claim @has_shape_of(old self)
  claim every spot: Spot {
    @is_held(spot) == ((old self).is_held(spot) or spots.has(spot))
  }

  for at, spot in spots {
    invariant every later in at..spots.size { @is_free(spots[later]) }
    invariant every other: Spot {
      @is_held(other) == ((old self).is_held(other) or spots[..at].has(other))
    }

    proof room_is_within_capacity(self, spot.location)
    @places[spot.location].hold(spot.number)
    change_room(edit @room, @layout, spot.location, -1)
  }
}

pub fn Space.vacate(edit self, spots: [Spot]) {
  proved require spots.all_distinct(spot => spot) and every spot in spots { @is_held(spot) }
  claim @has_shape_of(old self)
  claim every spot: Spot {
    @is_held(spot) == ((old self).is_held(spot) and not spots.has(spot))
  }

  claim every branch, was in old @room { @room[branch] == was + stake_in(@layout, spots, branch) }

  for at, spot in spots {
    invariant every other: Spot {
      @is_held(other) == ((old self).is_held(other) and not spots[..at].has(other))
    }

    // Each branch has got back the open spots in it that are done.
    invariant every branch, was in old @room {
      @room[branch] == was + stake_in(@layout, spots[..at], branch)
    }

    proof room_is_within_capacity(self, spot.location)
    @places[spot.location].vacate(spot.number)
    change_room(edit @room, @layout, spot.location, 1)
  }
}

// Closes or reopens just this location, and counts every branch's room again.
pub fn Space.set_closed(edit self, branch: Size, is_closed: Bool) {
  proved require branch < @places.size
  claim @layout.is_after_setting(old @layout, branch, is_closed) and identical(@places, old @places)

  @layout.set_closed(branch, is_closed)
  @room = count_room(@layout, @places)
}

fn count_room(layout: Layout, places: [Places]) -> List<Size> {
  proved require places.size == layout.locations.size
  proved require places.sum(own => own.capacity) <= Size.largest()
  claim result.size == places.size
  claim every id, location in layout.locations {
    result[id] == open_and_free(layout, places, id) + room_in(result, location.parts)
  }

  var room = List.filled(places.size, Size(0))
  for id, own in places {
    invariant room.size == places.size  // The proof is slow without this.
    invariant every counted in room { counted <= places[..id].sum(done => done.capacity) }
    invariant every branch, location in layout.locations {
      room[branch] - room_in(room, location.parts)
        == if branch < id { open_and_free(layout, places, branch) } else { 0 }
    }

    change_room(edit room, layout, id, own.free)
  }

  room
}

// Records that the location `id` has gained or lost free places, in each branch that has it inside.
// Those of a closed location count nowhere.
fn change_room(edit room: List<Size>, layout: Layout, id: Size, change: Int) {
  proved require room.size == layout.locations.size and id < room.size
  proved require not layout.is_open(id)
    or every branch in layout.locations[id].lineage { 0 <= room[branch] + change <= Size.largest() }

  claim room.size == old room.size
  claim every branch, was in old room {
    room[branch] == was + if layout.is_open_inside(id, branch) { change } else { 0 }
  }

  claim every branch, location in layout.locations {
    room[branch] - room_in(room, location.parts)
      == (old room)[branch]
        - room_in(old room, location.parts)
        + if branch == id and layout.is_open(id) { change } else { 0 }
  }

  if not layout.locations[id].is_open { return }

  lineage = layout.locations[id].lineage
  for depth, branch in lineage {
    // The branches that are done have changed, each just once.
    invariant room.size == old room.size and every other, was in old room {
      room[other] == was + if lineage[..depth].has(other) { change } else { 0 }
    }

    room[branch] += change
  }

  prove every branch, location in layout.locations {
    room_in(room, location.parts)
      == room_in(old room, location.parts)
        + if layout.is_inside(id, branch) and branch != id { change } else { 0 }
  } by {
    parts_follow(layout, old room, room, id, change, branch)
  }
}
