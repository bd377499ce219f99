// Places all members of a group within the tightest branch of a capacity tree, or none of them, and
// proposes lower-priority groups to displace.

pub module

// A panic would cost the caller its tree, so indexes and sums have to be proved, here and in core/.
must only panic explicitly

import ./core/displace { lesser_tenants, who_must_leave }
import ./core/divide { are_lowest_free, pick_spots }
import ./core/fit { is_nearest, nearest_branch, tightest_branch }
import ./core/layout { Layout, closed_all_through, inside_by_path, outer_exists, root }
import ./core/relocate { can_hold, find_refuge, gather_in, is_best_refuge }
import ./core/roster { Roster, Tenant, in_sparing_order }
import ./core/space { Space, Spot, room_is_free_inside, stake_in }
import ./core/spare {
  makes_room, members_of, narrower_is_no_help, room_without, some_free_no_more, would_do_instead,
}

// terms.stet defines the words that the claims use, such as `is_fair_proposal`.
part terms, proofs/placement, proofs/several_calls

pub data Request {
  name: Text,     // No other group in the tree can have this name.
  size: Int,      // How many members the group has. Each needs one place.
  priority: Int,  // A higher number is more important.
  spread: Spread,
}

// The widest that a group may be spread: over one branch of the named level, or the whole tree.
pub type Spread = within(Text) | anywhere

// A location's places are numbered from 0.
pub data Place { location: List<Text>, number: Int }

pub data Placement {
  // The path of the narrowest branch that has all the places.
  branch: List<Text>,
  // One for each member. `place` lists those in one branch next to each other, and `move` keeps
  // each member's position.
  places: List<Place>,
}

// A group that holds places.
pub data Group { name: Text, priority: Int, places: List<Place> }

pub type Outcome =
  | placed(Placement)
  // The group would fit if all these groups left, and not if any of them stayed. Each has a lower
  // priority. They're listed by higher priority, then larger, then older. To act on it, release
  // them and place or move the group again.
  | would_displace(List<Text>)
  // The group wouldn't fit within its spread even if every group of a lower priority left.
  | no_room

// What's wrong with a call. A call that fails changes nothing.
pub type Problem =
  | duplicate_level(Text)
  | unknown_level(Text)
  | path_too_long(List<Text>)
  | unknown_location(List<Text>)
  | already_has_places(List<Text>)
  | negative_places(Int)
  | too_many_places
  | no_members(Text)
  | duplicate_group(Text)
  | unknown_group(Text)
  | unknown_place(Place)
  | place_taken(Place)

Problem is Shown {
  fn text(self) -> Text {
    match self {
      :duplicate_level(name) => "two levels are called {name}"
      :unknown_level(name) => "there's no level called {name}"
      :path_too_long(path) => "the path {path} has more names than the tree has levels"
      :unknown_location(path) => "there's no location at {path}"
      :already_has_places(path) => "the location at {path} already has its places"
      :negative_places(count) => "a location can't have {count} places"
      :too_many_places => "a tree can't count more than 2^56 places"
      :no_members(name) => "the group {name} needs at least one member"
      :duplicate_group(name) => "a group called {name} is already placed"
      :unknown_group(name) => "no group called {name} is placed"
      :unknown_place(place) => "there's no place {place.number} at {place.location}"
      :place_taken(place) => "place {place.number} at {place.location} is taken"
    }
  }
}

// Nested locations, and the groups that hold places in them.
pub type Tree { levels: List<Text>, roster: Roster, capacity: Size }
  claim @roster.space.layout.levels.size == @levels.size + 1
  claim @capacity == @roster.space.total_capacity()

// Returns a tree with no places. `levels` names its levels from the widest to the narrowest, as in
// ["zone", "rack", "host"].
pub fn Tree.new(levels: [Text]) -> Tree fails Problem {
  claim terminates
  claim never panics
  claim succeeds == levels.all_distinct(name => name)
  claim if succeeds {
    result.levels == levels and result.roster.tenants.is_empty() and every path: List<Text> {
      if result.roster.space.capacity_at(path) is some(places) { path.is_empty() and places == 0 }
    }
  }

  claim if succeeds {
    every path: List<Text> { not result.is_closed_itself(path) }
  }

  for at, name in levels {
    if levels[..at].has(name) { fail :duplicate_level(name) }
  }

  Tree { levels, roster: Roster.new(levels.size), capacity: 0 }
}

// Gives the location at `path` this many free places, and adds it and the locations around it if
// they're new. A path has a name for each level, as in ["east", "r1", "h1"]. A shorter one is for
// places that are in no narrower location, such as the desks on a floor that are in no room.
pub fn Tree.add(edit self, path: [Text], places: Int) fails Problem {
  spec was = old @roster.space

  claim terminates
  claim succeeds
    == (path.size <= @levels.size
      and 0 <= places <= Size.largest() - was.total_capacity()
      and (was.capacity_at(path) else 0) == 0)
  claim if fails { identical(self, old self) }

  // The location gets exactly these places, and every other keeps its own. Those around it have
  // none if they're new, and no others appear.
  claim if succeeds { @roster.space.capacity_at(path) == places }
  claim if succeeds {
    every other: List<Text> {
      if other != path {
        if other.is_prefix_of(path) {
          @roster.space.capacity_at(other) == (was.capacity_at(other) else 0)
        } else {
          @roster.space.capacity_at(other) == was.capacity_at(other)
        }
      }
    }
  }

  // No group gains or loses a place, and the locations that they're in keep their paths.
  claim identical(@roster.tenants, old @roster.tenants) and @roster.space.extends(was, path)
  claim @levels == old @levels
  claim every other: List<Text> {
    @is_closed_itself(other) == (old self).is_closed_itself(other)
  }

  if path.size > @levels.size { fail :path_too_long(path) }
  if places < 0 { fail :negative_places(places) }
  if places > Size.largest() - @capacity { fail :too_many_places }

  // Adding to its places would count them twice if a location was listed twice by mistake.
  if @roster.space.layout.find(path) is some(known) and @roster.space.places[known].capacity > 0 {
    fail :already_has_places(path)
  }

  @roster.add_location(path, places)
  @capacity += places
  prove every other: List<Text> {
    if other.is_prefix_of(path) { @roster.space.layout.find(other) is not none }
  } by {
    outer_exists(@roster.space.layout, path, other)
  }
}

// Returns how many open places are free in the branch at `path`. The empty path is the whole tree.
pub fn Tree.room(self, path: [Text]) -> Size fails Problem {
  spec space = @roster.space

  claim terminates
  claim never panics
  claim if space.layout.find(path) is some(branch) {
    succeeds and result == space.free_inside(branch, space.places.size)
  } else {
    fails
  }

  id = @roster.space.layout.find(path) else fail :unknown_location(path)
  proof room_is_free_inside(space, id)
  @roster.space.room[id]
}

// Takes the location at `path` out of use, with all that's inside it or is added to it later. Its
// places are no longer room, but groups keep those that they have. Returns the names of all groups
// with a place there, by higher priority, then larger, then older.
pub fn Tree.close(edit self, path: [Text]) -> ignorable List<Text> fails Problem {
  claim terminates
  claim fails == (old @roster.space.layout.find(path) is none)
  claim if succeeds { @is_after_setting(old self, path, true) } else { identical(self, old self) }
  claim if succeeds {
    every name: Text { result.has(name) == @has_place_inside(name, path) }
  }

  claim if succeeds {
    result.all_distinct(name => name) and in_sparing_order(tenants_named(@roster, result))
  }

  branch = @roster.space.layout.find(path) else fail :unknown_location(path)
  @roster.set_closed(branch, true)
  inside = @roster.tenants_inside(branch)
  names = inside.map(tenant => tenant.name)
  prove tenants_named(@roster, names) == inside
  prove every id, location in @roster.space.layout.locations {
    @roster.space.layout.is_inside(id, branch) == path.is_prefix_of(location.path)
  } by {
    inside_by_path(@roster.space.layout, id, branch)
  }

  names
}

// Undoes the closing of just this path. Locations around it or inside it that you closed stay so.
pub fn Tree.reopen(edit self, path: [Text]) fails Problem {
  claim terminates
  claim fails == (old @roster.space.layout.find(path) is none)
  claim if succeeds { @is_after_setting(old self, path, false) } else { identical(self, old self) }

  branch = @roster.space.layout.find(path) else fail :unknown_location(path)
  @roster.set_closed(branch, false)
}

// Returns the paths that are themselves closed, in the order that they came into the tree.
pub fn Tree.closed_locations(self) -> List<List<Text>> {
  claim terminates
  claim never panics
  claim every path: List<Text> { result.has(path) == @is_closed_itself(path) }
  claim every at in 1..result.size {
    @roster.space.layout.find(result[at - 1]) is some(earlier)
      and @roster.space.layout.find(result[at]) is some(later)
      and earlier < later
  }

  closed = @roster.space.layout.locations.filter(location => location.is_closed_itself)
  closed.map(location => location.path)
}

// Gives the group a place for each member, on the narrowest level that can hold them all. There it
// takes the branch that's nearest to the location at `near`, and of equally near ones the snuggest.
// Any other outcome changes nothing, and doesn't depend on `near`.
pub fn Tree.place(edit self, request: Request, near: [Text] = []) -> Outcome fails Problem {
  spec was = old @roster
  spec widest = widest_depth(old @levels, request.spread)

  claim terminates
  claim fails
    == (request.size < 1
      or was.tenants.has(request.name)
      or widest is none
      or was.space.layout.find(near) is none)
  claim @has_locations_of(old self) and @has_groups_of(old self, except: request.name)

  // A group is placed whole or nothing changes.
  claim if succeeds and result is :placed(placement) {
    @has_admitted(request, placement.places)
      and are_lowest_free(was.space, @roster.tenants[request.name].spots)
  } else {
    identical(self, old self)
  }

  claim if succeeds and widest is some(depth) {
    match result {
      :placed(placement) => (old self).is_best_placement(placement, request, depth, near)
      :would_displace(names) => (old self).is_fair_proposal(names, request, depth)
      :no_room => (old self).is_hopeless(request, depth)
    }
  }

  // The location that it names has no part in a proposal.
  claim if succeeds and result is :would_displace(names) and widest is some(depth) {
    who_must_leave(was, request.priority, request.size, depth) is some(leaving)
      and names == leaving.map(tenant => tenant.name)
  }

  if request.size < 1 { fail :no_members(request.name) }
  if @roster.tenants.has(request.name) { fail :duplicate_group(request.name) }
  depth = @depth_of(request.spread)
  wished = if near.is_empty() {
    root  // Most requests name no location, and this saves them a lookup.
  } else {
    @roster.space.layout.find(near) else fail :unknown_location(near)
  }

  tightest = tightest_branch(@roster.space, request.size, depth) else {
    leaving = who_must_leave(@roster, request.priority, request.size, depth) else return :no_room
    names = leaving.map(tenant => tenant.name)
    prove tenants_named(was, names) == leaving
    return :would_displace(names)
  }

  branch = nearest_branch(@roster.space, request.size, tightest, wished)
  spots = pick_spots(@roster.space, branch, request.size)
  placement = placement_at(@roster.space.layout, branch, spots)
  proof open_by_path(self, spots, placement.places)
  @roster.admit(request.name, request.priority, spots)
  :placed(placement)
}

// Gets a placed group onto open places, on the narrowest level that can hold it. There it takes the
// branch where most of its members are already, and those stay put. If no branch can hold it, this
// changes nothing, and returns what `place` would if the group were released and requested again.
pub fn Tree.move(edit self, name: Str, spread: Spread) -> Outcome fails Problem {
  spec was = old @roster
  spec widest = widest_depth(old @levels, spread)

  claim terminates
  claim fails == (not was.tenants.has(name) or widest is none)
  claim @has_locations_of(old self) and @has_groups_of(old self, except: name)

  // The whole group ends on open places or nothing changes.
  claim if succeeds and result is :placed(placement) {
    @roster.tenants.get(name) is some(tenant)
      and tenant.priority == was.tenants[name].priority
      and tenant.arrival == was.tenants[name].arrival
      and tenant.spots.size == was.tenants[name].spots.size
      and are_places_at(@roster.space.layout, placement.places, tenant.spots)
      and (old self).are_open(placement.places)
  } else {
    identical(self, old self)
  }

  // Its places are all in the best branch within its spread, and members that were on open places
  // there haven't moved.
  claim if succeeds and result is :placed(placement) {
    widest is some(depth)
      and placement.branch.size >= depth
      and (every place in placement.places { placement.branch.is_prefix_of(place.location) })
      and was.space.layout.find(placement.branch) is some(branch)
      and is_best_refuge(was.space, was.tenants[name].spots, branch)
      and every at, spot in was.tenants[name].spots {
        if was.space.layout.is_open_inside(spot.location, branch) {
          @roster.tenants[name].spots[at] == spot
        }
      }
  }

  // A group that some branch within its spread can hold is always placed.
  claim if succeeds and result is not :placed(_) and widest is some(depth) {
    every branch in 0..was.space.room.size {
      was.space.layout.depth(branch) < depth
        or not can_hold(was.space, was.tenants[name].spots, branch)
    }
  }

  claim if succeeds and result is not :placed(_) { result == (old self).ask_again(name, spread) }
  claim if succeeds and result is :would_displace(names) and widest is some(depth) {
    (old self).make_room_to_move(names, name, depth)
  }

  tenant = @roster.tenants.get(name) else fail :unknown_group(name)
  depth = @depth_of(spread)
  branch = find_refuge(@roster.space, tenant.spots, depth) else return @ask_again(name, spread)

  spots = gather_in(@roster.space, tenant.spots, branch)
  placement = placement_at(@roster.space.layout, branch, spots)
  proof open_by_path(self, spots, placement.places)
  @roster.reseat(name, spots)
  :placed(placement)
}

// Returns the answer to releasing a group and requesting it again, which it tries on a copy.
fn Tree.ask_again(self, name: Str, spread: Spread) -> Outcome fails Problem {
  claim if succeeds
      and result is :would_displace(names)
      and widest_depth(@levels, spread) is some(depth) {
    @make_room_to_move(names, name, depth)
  }

  tenant = @roster.tenants.get(name) else fail :unknown_group(name)
  var trial = copy self
  trial.release(name)

  spec released = trial.roster
  outcome =
    trial.place(Request { name, size: tenant.spots.size, priority: tenant.priority, spread })
  prove if outcome is :would_displace(names) {
    tenants_named(released, names) == tenants_named(@roster, names)
  }

  outcome
}

// Takes a group out of the tree, and frees its places.
pub fn Tree.release(edit self, name: Str) fails Problem {
  spec was = old @roster

  claim terminates
  claim fails == not was.tenants.has(name)
  claim if fails { identical(self, old self) }
  claim not @roster.tenants.has(name)
  claim @has_locations_of(old self) and @has_groups_of(old self, except: name)
  claim if succeeds {
    every branch, room in was.space.room {
      @roster.space.room[branch]
        == room + stake_in(was.space.layout, was.tenants[name].spots, branch)
    }
  }

  if not @roster.tenants.has(name) { fail :unknown_group(name) }
  @roster.release(name)
}

// Returns the group that has this name, if it's placed.
pub fn Tree.group(self, name: Str) -> Group? {
  claim terminates
  claim never panics
  claim (result is not none) == @roster.tenants.has(name)
  claim if result is some(group) {
    describes(@roster.space.layout, group, @roster.tenants[name])
  }

  @describe(try @roster.tenants.get(name))
}

// Returns every group, oldest first.
pub fn Tree.groups(self) -> List<Group> {
  spec tenants_by_name = @roster.tenants

  claim terminates
  claim never panics
  claim result.size == tenants_by_name.size
  claim every name, _ in tenants_by_name {
    any group in result { group.name == name }
  }

  claim every group in result {
    tenants_by_name.get(group.name) is some(tenant)
      and describes(@roster.space.layout, group, tenant)
  }

  claim every at in 1..result.size {
    tenants_by_name[result[at - 1].name].arrival < tenants_by_name[result[at].name].arrival
  }

  var tenants = @roster.tenants.values()
  tenants.sort_by_int(tenant => tenant.arrival)
  tenants.map(tenant => @describe(tenant))
}

// Gives a group exactly the places that it lists, however they're spread, and even if they're
// closed. Use it for groups that are already running, as when you restart or build a new tree.
pub fn Tree.restore(edit self, group: Group) fails Problem {
  claim terminates
  claim @has_locations_of(old self) and @has_groups_of(old self, except: group.name)
  claim succeeds
    == (not group.places.is_empty()
      and not (old @roster).tenants.has(group.name)
      and are_free(old @roster.space, group.places))
  claim if succeeds {
    @roster.tenants.get(group.name) is some(tenant)
      and describes(@roster.space.layout, group, tenant)
      and @roster.is_newest(group.name)
  } else {
    identical(self, old self)
  }

  if group.places.is_empty() { fail :no_members(group.name) }
  if @roster.tenants.has(group.name) { fail :duplicate_group(group.name) }
  spots = free_spots_at(@roster.space, group.places)
  @roster.admit(group.name, group.priority, spots)
}

fn Tree.depth_of(self, spread: Spread) -> Size fails Problem {
  match spread {
    :anywhere => 0
    :within(level) => 1 + (@levels.find(level) else fail :unknown_level(level))
  }
}

fn Tree.describe(self, tenant: Tenant) -> Group {
  proved require every spot in tenant.spots { @roster.space.is_held(spot) }
  claim describes(@roster.space.layout, result, tenant)

  places = places_at(@roster.space.layout, tenant.spots)
  Group { name: tenant.name, priority: tenant.priority, places }
}

fn placement_at(layout: Layout, branch: Size, spots: [Spot]) -> Placement {
  proved require branch < layout.locations.size
  proved require every spot in spots { spot.location < layout.locations.size }

  Placement { branch: layout.locations[branch].path, places: places_at(layout, spots) }
}

fn places_at(layout: Layout, spots: [Spot]) -> List<Place> {
  proved require every spot in spots { spot.location < layout.locations.size }
  claim are_places_at(layout, result, spots)

  spots.map(spot => Place { location: layout.locations[spot.location].path, number: spot.number })
}

// Returns the spot of each place. It fails unless they all exist, are free and are different.
fn free_spots_at(space: Space, places: [Place]) -> List<Spot> fails Problem {
  claim succeeds == are_free(space, places)
  claim if succeeds {
    are_places_at(space.layout, places, result)
      and result.all_distinct(spot => spot)
      and every spot in result { space.is_free(spot) }
  }

  var spots = List<Spot>(), seen = Set<Spot>()
  for at, place in places {
    invariant are_places_at(space.layout, places[..at], spots) and spots.all_distinct(spot => spot)
    invariant every spot in spots { space.is_free(spot) and seen.has(spot) }
    invariant every spot in seen { spots.has(spot) }
    invariant are_free(space, places[..at])

    location = space.layout.find(place.location) else fail :unknown_place(place)
    if not 0 <= place.number < space.places[location].capacity { fail :unknown_place(place) }

    spot = Spot { location, number: place.number }
    if space.places[location].is_held(spot.number) or seen.has(spot) { fail :place_taken(place) }
    seen.add(spot)
    spots.push(spot)
  }

  spots
}
