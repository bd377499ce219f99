// Defines the terms that the claims in placement.stet use. None of this runs.

part of placement

// The newest group is the one that was requested, and it has these places, one for each member.
spec fn Tree.has_admitted(self, request: Request, places: [Place]) -> Bool {
  places.size == request.size
    and @roster.tenants.get(request.name) is some(tenant)
    and tenant.priority == request.priority
    and are_places_at(@roster.space.layout, places, tenant.spots)
    and @roster.is_newest(request.name)
}

// The places are open, and all in one branch at `depth` or deeper. On the narrowest level with
// room, that branch is the nearest to `near`, and then the snuggest.
spec fn Tree.is_best_placement(
  self,
  placement: Placement,
  request: Request,
  depth: Int,
  near: [Text],
) -> Bool {
  space = @roster.space
  @are_open(placement.places)
    and (every place in placement.places { placement.branch.is_prefix_of(place.location) })
    and placement.branch.size >= depth
    and space.layout.find(placement.branch) is some(branch)
    and space.layout.find(near) is some(wished)
    and is_nearest(space, branch, request.size, wished)
}

// These are the rules for a proposal, where the request's spread is the level at `depth`.
spec fn Tree.is_fair_proposal(self, names: [Text], request: Request, depth: Int) -> Bool {
  // It's only made if the group doesn't fit, and it names only lower priorities, each once.
  if @has_room(request.size, depth) or not @are_below(names, request.priority) { return false }

  space = @roster.space
  size = request.size
  leaving = tenants_named(@roster, names)
  in_sparing_order(leaving)
    // It makes room, and none could be spared.
    and makes_room(space, leaving, size, depth)
    and (every at in 0..leaving.size { not makes_room(space, leaving.without(at), size, depth) })
    // Its highest priority is as low as it can be: displacing all that are lower wouldn't make
    // room.
    and (every tenant in leaving {
      not makes_room(space, lesser_tenants(@roster, tenant.priority), size, depth)
    })
    // It never loses more members than one group that would do instead, at no higher a priority.
    and every _, alone in @roster.tenants {
      if would_do_instead(space, alone, leaving, size, depth) {
        members_of(leaving) <= alone.spots.size
      }
    }
}

// The group doesn't fit, and displacing every lower priority wouldn't make room.
spec fn Tree.is_hopeless(self, request: Request, depth: Int) -> Bool {
  not @has_room(request.size, depth)
    and not makes_room(
      @roster.space,
      lesser_tenants(@roster, request.priority),
      request.size,
      depth,
    )
}

// Some branch at `depth` or deeper has enough free and open places for `size`.
spec fn Tree.has_room(self, size: Int, depth: Int) -> Bool {
  any branch, room in @roster.space.room {
    @roster.space.layout.depth(branch) >= depth and room >= size
  }
}

spec fn Tree.is_closed_itself(self, path: List<Text>) -> Bool {
  @roster.space.layout.find(path) is some(id)
    and @roster.space.layout.locations[id].is_closed_itself
}

spec fn Tree.has_place_inside(self, name: Str, path: [Text]) -> Bool {
  @roster.tenants.get(name) is some(tenant) and any spot in tenant.spots {
    path.is_prefix_of(@roster.space.layout.locations[spot.location].path)
  }
}

// No path that's closed leads to any of the places.
spec fn Tree.are_open(self, places: [Place]) -> Bool {
  every place in places {
    every path: List<Text> {
      if @is_closed_itself(path) { not path.is_prefix_of(place.location) }
    }
  }
}

// This is the earlier tree with just this path closed or reopened. Every group has its places
// still.
spec fn Tree.is_after_setting(self, earlier: Tree, path: [Text], is_closed: Bool) -> Bool {
  was = earlier.roster
  @levels == earlier.levels
    and identical(@roster.tenants, was.tenants)
    and identical(@roster.space.places, was.space.places)
    and was.space.layout.find(path) is some(branch)
    and @roster.space.layout.is_after_setting(was.space.layout, branch, is_closed)
    and every other: List<Text> {
      @is_closed_itself(other)
        == if other == path { is_closed } else { earlier.is_closed_itself(other) }
    }
}

// The levels, the locations, their numbers of places and which are closed are as they were in the
// earlier tree.
spec fn Tree.has_locations_of(self, earlier: Tree) -> Bool {
  @levels == earlier.levels and @roster.space.has_shape_of(earlier.roster.space)
}

// Every group but the named one is as it was in the earlier tree.
spec fn Tree.has_groups_of(self, earlier: Tree, except: Str) -> Bool {
  every other: Text {
    other == except or @roster.tenants.get(other) == earlier.roster.tenants.get(other)
  }
}

// These are the names of different groups, each of them below `priority`.
internal spec fn Tree.are_below(self, names: [Text], priority: Int) -> Bool {
  names.all_distinct(name => name) and every name in names {
    @roster.tenants.get(name) is some(tenant) and tenant.priority < priority
  }
}

// The named groups have lower priorities than the mover. If they left, a branch at `depth` could
// hold it.
spec fn Tree.make_room_to_move(self, names: [Text], mover: Str, depth: Int) -> Bool {
  space = @roster.space
  @roster.tenants.get(mover) is some(tenant)
    and @are_below(names, tenant.priority)
    and any branch in 0..space.room.size {
      space.layout.depth(branch) == depth
        and room_without(space, tenants_named(@roster, names), branch)
            + stake_in(space.layout, tenant.spots, branch)
          >= tenant.spots.size
    }
}

// How many names of their paths all of a group's places must share.
spec fn widest_depth(levels: [Text], spread: Spread) -> Int? {
  match spread {
    :anywhere => 0
    :within(level) => 1 + try levels.find(level)
  }
}

spec fn tenants_named(roster: Roster, names: [Text]) -> [Tenant] {
  require every name in names { roster.tenants.has(name) }

  names.map(name => roster.tenants[name])
}

spec fn describes(layout: Layout, group: Group, tenant: Tenant) -> Bool {
  group.name == tenant.name
    and group.priority == tenant.priority
    and are_places_at(layout, group.places, tenant.spots)
}

spec fn are_places_at(layout: Layout, places: [Place], spots: [Spot]) -> Bool {
  places.size == spots.size and every at, spot in spots {
    layout.locations.get(spot.location) is some(location)
      and places[at].location == location.path
      and places[at].number == spot.number
  }
}

// Each of the places exists, is free, and is listed only once.
spec fn are_free(space: Space, places: [Place]) -> Bool {
  places.all_distinct(place => place) and every place in places {
    space.layout.find(place.location) is some(id)
      and 0 <= place.number < space.places[id].capacity
      and not space.places[id].is_held(place.number)
  }
}
