// A slow, plain model of SPEC.md, README.md and NOTES.md, which is just lists of locations, places
// and groups. It shares no code with the package, so that a slip there can't change both.

import placement { Group, Place, Placement, Request, Spread }

pub const levels: List<Text> = ["zone", "rack", "host"]

// Each list is in the order that its items were added.
pub data Model {
  paths: List<List<Text>> = [[]],
  places: List<Place> = [],
  groups: List<Group> = [],
  closed: List<List<Text>> = [],
}

pub fn Model.open(self, places: [Place]) -> List<Place> {
  places.filter(place => not @closed.any(path => place.location.starts_with(path)))
}

// The open places that would be free if the named groups left.
pub fn Model.free(self, leaving: [Text] = []) -> List<Place> { @open(@unused(leaving)) }

// The same, with the closed ones too.
pub fn Model.unused(self, leaving: [Text] = []) -> List<Place> {
  staying = @groups.filter(group => not leaving.has(group.name))
  @places.filter(place => not staying.any(group => group.places.has(place)))
}

// How many of the places each branch at `depth` has.
fn rooms(places: [Place], depth: Int) -> Map<List<Text>, Int> {
  var counts = Map<List<Text>, Int>()
  for place in places {
    if place.location.size >= depth { counts.increment(place.location[..depth]) }
  }

  counts
}

pub fn inside(places: [Place], branch: [Text]) -> List<Place> {
  places.filter(place => place.location.starts_with(branch))
}

fn depth_of(spread: Spread) -> Int {
  :within(level) = spread else return 0
  1 + (levels.find(level) else never)
}

pub fn spread_at(depth: Int) -> Spread {
  if depth == 0 { :anywhere } else { :within(levels[depth - 1]) }
}

pub fn Model.fits(self, request: Request, leaving: [Text]) -> Bool {
  rooms(@free(leaving), depth_of(request.spread)).any((_, room) => room >= request.size)
}

pub fn Model.names_below(self, priority: Int) -> List<Text> {
  @groups.filter(group => group.priority < priority).map(group => group.name)
}

pub fn Model.check_placement(self, request: Request, near: [Text], placement: Placement) {
  free = @free()
  expect placement.places.size == request.size and Set.of(placement.places).size == request.size
  for place in placement.places {
    expect free.has(place) and place.location.starts_with(placement.branch)
  }

  // The places of one branch are listed next to each other.
  for names in 1..=levels.size {
    runs = placement.places.chunks_by(place => copy place.location.first_items(names))
    expect runs.size
      == Set.of(placement.places.map(place => copy place.location.first_items(names))).size
  }

  depth = placement.branch.size
  expect depth >= depth_of(request.spread)
  for narrower in depth + 1..=levels.size {
    expect rooms(free, narrower).all((_, room) => room < request.size)
  }

  // It's the snuggest in the first location that has both it and the one that was named.
  var around = copy near
  while not placement.branch.starts_with(around) { _ = around.pop() }
  level = rooms(inside(free, around), depth)
  expect level.get(placement.branch) == level.values().filter(room => room >= request.size).min()
}

// The one placement that the rules allow, for a request that fits.
pub fn Model.placement(self, request: Request, near: [Text]) -> Placement {
  free = @free()
  roomy = @paths.filter(path => {
    path.size >= depth_of(request.spread) and inside(free, path).size >= request.size
  })

  // The narrowest level comes first, then the nearest, then the snuggest, then the first added.
  branch =
    roomy.min_by(path => (-path.size, -nearness(path, near), inside(free, path).size)) else never
  Placement { branch, places: @divide(free, branch, request.size) }
}

// How many of the names in `near` the path starts with.
fn nearness(path: [Text], near: [Text]) -> Int {
  var names = near.size
  while not path.starts_with(near[..names]) { names -= 1 }
  names
}

// The places that `count` members get in a branch.
fn Model.divide(self, free: [Place], branch: [Text], count: Int) -> List<Place> {
  var places = free.filter(place => place.location == branch)
  places.truncate(count)

  var parts = @paths.filter(path => path.size == branch.size + 1 and path.starts_with(branch))
  while places.size < count {
    rest = count - places.size
    roomy = parts.filter(path => inside(free, path).size >= rest)
    snuggest = roomy.min_by(path => inside(free, path).size)
    part = copy (snuggest else parts.min_by(path => -inside(free, path).size) else never)
    places.append(@divide(free, part, min(rest, inside(free, part).size)))
    parts.retain(path => path != part)
  }

  places
}

// The one placement that the rules allow for a move, or none if no branch can hold the group.
pub fn Model.destination(self, group: Group, spread: Spread) -> Placement? {
  free = @free()
  own = @open(group.places)
  able = @paths.filter(path => {
    path.size >= depth_of(spread)
      and inside(free, path).size + inside(own, path).size >= group.places.size
  })

  branch = try able.min_by(path => (-path.size, -inside(own, path).size, inside(free, path).size))
  staying = inside(own, branch)
  var fresh = @divide(free, branch, group.places.size - staying.size), places = List<Place>()
  for place in group.places {
    places.push(if staying.has(place) { place } else { fresh.remove(0) })
  }

  Placement { branch, places }
}

pub fn Model.check_proposal(self, request: Request, names: [Text]) {
  expect not @fits(request, []) and @fits(request, names)
  expect Set.of(names).size == names.size
  for name in names {
    expect @names_below(request.priority).has(name)
    expect not @fits(request, names.filter(other => other != name))
  }

  // No proposal could do without the highest priority that this one names.
  named = @groups.filter(group => names.has(group.name))
  expect not @fits(request, @names_below(top_priority(named)))

  // No one group would do instead, with fewer members and no higher a priority.
  for group in @groups {
    if group.priority <= top_priority(named) and group.places.size < members(named) {
      expect not @fits(request, [group.name])
    }
  }
}

// Lets each group stay, in turn, if it's enough for the rest to leave. Returns those that can't.
fn not_spared(groups: [Group], is_enough: fn([Text]) -> Bool) -> List<Group> {
  var leaving = copy groups
  for group in groups {
    rest = leaving.filter(other => other.name != group.name)
    if is_enough(rest.map(other => other.name)) { leaving = rest }
  }

  leaving
}

// The one proposal that NOTES.md allows, for a request that needs one.
pub fn Model.proposal(self, request: Request) -> List<Text> {
  lesser = sparing_order(@groups.filter(group => group.priority < request.priority))
  branches = @paths.filter(path => {
    path.size >= depth_of(request.spread)
      and inside(@free(@names_below(request.priority)), path).size >= request.size
  })

  cheapest = branches.min_by(branch => {
    lost = @list_for(lesser, branch, request.size)
    (top_priority(lost), members(lost), -branch.size, lost.size)
  }) else never

  chosen = @list_for(lesser, cheapest, request.size)
  not_spared(chosen, names => @fits(request, names)).map(group => group.name)
}

// A branch's list, from the lower-priority groups in sparing order.
fn Model.list_for(self, lesser: [Group], branch: [Text], size: Int) -> List<Group> {
  present = lesser.filter(group => not inside(group.places, branch).is_empty())
  list = not_spared(present, names => inside(@free(names), branch).size >= size)

  newest_first = @groups.reversed().filter(group => {
    inside(@free([group.name]), branch).size >= size
      and group.priority <= top_priority(list)
      and group.places.size < members(list)
  })

  if newest_first.min_by(group => group.places.size) is some(alone) { [alone] } else { list }
}

// The sort is stable, so the older of two equal groups stays first.
pub fn sparing_order(groups: [Group]) -> List<Group> {
  groups.sorted_by(group => (-group.priority, -group.places.size))
}

fn top_priority(groups: [Group]) -> Int { groups.map(group => group.priority).max() else never }

fn members(groups: [Group]) -> Int { groups.sum(group => group.places.size) }
