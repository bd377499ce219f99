// Checks a Tree against the words of SPEC.md and NOTES.md, with a model that's just lists of
// locations, places and groups.

import placement { Group, Place, Placement, Request, Spread, Tree }
import random

const levels: List<Text> = ["zone", "rack", "host"]

// Each list is in the order that its items were added.
type Model {
  paths: List<List<Text>> = [[]],
  places: List<Place> = [],
  groups: List<Group> = [],
  closed: List<List<Text>> = [],
}

fn Model.open(self, places: [Place]) -> List<Place> {
  places.filter(place => not @closed.any(path => place.location.starts_with(path)))
}

// The open places that would be free if the named groups left.
fn Model.free(self, leaving: [Text] = []) -> List<Place> { @open(@unused(leaving)) }

// The same, with the closed ones too.
fn Model.unused(self, leaving: [Text] = []) -> List<Place> {
  staying = @groups.filter(group => not leaving.has(group.name))
  @places.filter(place => not staying.any(group => group.places.has(place)))
}

// How many of the places each branch at `depth` has.
fn rooms(places: [Place], depth: Int) -> Map<List<Text>, Int> {
  var counts = Map<List<Text>, Int>()
  for place in places {
    if place.location.size >= depth { counts.increment(place.location[..depth]) }
  }

  counts
}

fn inside(places: [Place], branch: [Text]) -> List<Place> {
  places.filter(place => place.location.starts_with(branch))
}

fn depth_of(spread: Spread) -> Int {
  :within(level) = spread else return 0
  1 + (levels.find(level) else never)
}

fn spread_at(depth: Int) -> Spread {
  if depth == 0 { :anywhere } else { :within(levels[depth - 1]) }
}

fn Model.fits(self, request: Request, leaving: [Text]) -> Bool {
  rooms(@free(leaving), depth_of(request.spread)).any((_, room) => room >= request.size)
}

fn Model.names_below(self, priority: Int) -> List<Text> {
  @groups.filter(group => group.priority < priority).map(group => group.name)
}

fn Model.check_placement(self, request: Request, near: [Text], placement: Placement) {
  free = @free()
  expect placement.places.size == request.size and Set.of(placement.places).size == request.size
  for place in placement.places {
    expect free.has(place) and place.location.starts_with(placement.branch)
  }

  // The places of one branch are listed next to each other.
  for names in 1..=levels.size {
    runs = placement.places.chunks_by(place => copy place.location.first_items(names))
    expect runs.size
      == Set.of(placement.places.map(place => copy place.location.first_items(names))).size
  }

  depth = placement.branch.size
  expect depth >= depth_of(request.spread)
  for narrower in depth + 1..=levels.size {
    expect rooms(free, narrower).all((_, room) => room < request.size)
  }

  // It's the snuggest in the first location that has both it and the one that was named.
  var around = copy near
  while not placement.branch.starts_with(around) { _ = around.pop() }
  level = rooms(inside(free, around), depth)
  expect level.get(placement.branch) == level.values().filter(room => room >= request.size).min()
}

// The one placement that NOTES.md allows, for a request that fits.
fn Model.placement(self, request: Request, near: [Text]) -> Placement {
  free = @free()
  roomy = @paths.filter(path => {
    path.size >= depth_of(request.spread) and inside(free, path).size >= request.size
  })

  // The search's answer stands unless it breaks rule 3.
  var branch = search_outward(free, roomy, near)
  narrowest = roomy.map(path => path.size).max() else never
  if branch.size < narrowest {
    branch = search_outward(free, roomy.filter(path => path.size == narrowest), near)
  }

  Placement { branch, places: @divide(free, branch, request.size) }
}

// Goes out from `near` to the first location that has any of the branches. Returns the narrowest
// one there, and then the snuggest.
fn search_outward(free: [Place], branches: [List<Text>], near: [Text]) -> List<Text> {
  for names in reverse 0..=near.size {
    there = branches.filter(path => path.starts_with(near[..names]))
    if there.min_by(path => (-path.size, inside(free, path).size)) is some(best) { return best }
  }

  panic("no branch has room")
}

// The places that `count` members get in a branch.
fn Model.divide(self, free: [Place], branch: [Text], count: Int) -> List<Place> {
  var places = free.filter(place => place.location == branch)
  places.truncate(count)

  var parts = @paths.filter(path => path.size == branch.size + 1 and path.starts_with(branch))
  while places.size < count {
    rest = count - places.size
    roomy = parts.filter(path => inside(free, path).size >= rest)
    snuggest = roomy.min_by(path => inside(free, path).size)
    part = copy (snuggest else parts.min_by(path => -inside(free, path).size) else never)
    places.append(@divide(free, part, min(rest, inside(free, part).size)))
    parts.retain(path => path != part)
  }

  places
}

// The one placement that NOTES.md allows for a move, or none if no branch can hold the group.
fn Model.destination(self, group: Group, spread: Spread) -> Placement? {
  free = @free()
  own = @open(group.places)
  able = @paths.filter(path => {
    path.size >= depth_of(spread)
      and inside(free, path).size + inside(own, path).size >= group.places.size
  })

  branch = try able.min_by(path => (-path.size, -inside(own, path).size, inside(free, path).size))
  staying = inside(own, branch)
  var fresh = @divide(free, branch, group.places.size - staying.size), places = List<Place>()
  for place in group.places {
    places.push(if staying.has(place) { place } else { fresh.remove(0) })
  }

  Placement { branch, places }
}

fn Model.check_proposal(self, request: Request, names: [Text]) {
  expect not @fits(request, []) and @fits(request, names)
  expect Set.of(names).size == names.size
  for name in names {
    expect @names_below(request.priority).has(name)
    expect not @fits(request, names.filter(other => other != name))
  }

  // No proposal could do without the highest priority that this one names.
  named = @groups.filter(group => names.has(group.name))
  expect not @fits(request, @names_below(top_priority(named)))

  // No one group would do instead, with fewer members and no higher a priority.
  for group in @groups {
    if group.priority <= top_priority(named) and group.places.size < members(named) {
      expect not @fits(request, [group.name])
    }
  }
}

// Lets each group stay, in turn, if it's enough for the rest to leave. Returns those that can't.
fn not_spared(groups: [Group], is_enough: fn([Text]) -> Bool) -> List<Group> {
  var leaving = copy groups
  for group in groups {
    rest = leaving.filter(other => other.name != group.name)
    if is_enough(rest.map(other => other.name)) { leaving = rest }
  }

  leaving
}

// The one proposal that NOTES.md allows, for a request that needs one.
fn Model.proposal(self, request: Request) -> List<Text> {
  lesser = sparing_order(@groups.filter(group => group.priority < request.priority))
  branches = @paths.filter(path => {
    path.size >= depth_of(request.spread)
      and inside(@free(@names_below(request.priority)), path).size >= request.size
  })

  cheapest = branches.min_by(branch => {
    lost = @list_for(lesser, branch, request.size)
    (top_priority(lost), members(lost), -branch.size, lost.size)
  }) else never

  chosen = @list_for(lesser, cheapest, request.size)
  not_spared(chosen, names => @fits(request, names)).map(group => group.name)
}

// A branch's list, from the lower-priority groups in sparing order.
fn Model.list_for(self, lesser: [Group], branch: [Text], size: Int) -> List<Group> {
  present = lesser.filter(group => not inside(group.places, branch).is_empty())
  list = not_spared(present, names => inside(@free(names), branch).size >= size)

  newest_first = @groups.reversed().filter(group => {
    inside(@free([group.name]), branch).size >= size
      and group.priority <= top_priority(list)
      and group.places.size < members(list)
  })

  if newest_first.min_by(group => group.places.size) is some(alone) { [alone] } else { list }
}

// The sort is stable, so the older of two equal groups stays first.
fn sparing_order(groups: [Group]) -> List<Group> {
  groups.sorted_by(group => (-group.priority, -group.places.size))
}

fn top_priority(groups: [Group]) -> Int { groups.map(group => group.priority).max() else never }

fn members(groups: [Group]) -> Int { groups.sum(group => group.places.size) }

type Both {
  tree: Tree,
  model: Model = Model {},
  requests: Int = 0,
  proposals: Int = 0,
  swayed: Int = 0,  // How many groups a wish has sent to another branch.
  moves: Int = 0,
  move_proposals: Int = 0,
}

fn Both.add(edit self, path: [Text], places: Int) {
  if @model.places.any(place => place.location == path) {
    expect @tree.add(path, places) fails :already_has_places(_)
    return
  }

  @tree.add(path, places)
  for depth in 0..=path.size { @model.paths.push_unique(path[..depth]) }
  for number in 0..places { @model.places.push(Place { location: path, number }) }
}

fn Both.place(
  edit self,
  size: Int,
  priority: Int,
  depth: Int,
  follows_proposal: Bool,
  near: [Text] = [],
) {
  @requests += 1
  request = Request { name: "group {@requests}", size, priority, spread: spread_at(depth) }

  var outcome = @tree.place(request, near)
  if outcome is :would_displace(names) {
    @proposals += 1
    @model.check_proposal(request, names)
    expect names == @model.proposal(request)
    if not follows_proposal { return }

    for name in names { @release(name) }
    outcome = @tree.place(request, near)
    expect outcome is :placed(_)
  }

  if outcome is :placed(placement) {
    @model.check_placement(request, near, placement)
    expect placement == @model.placement(request, near)
    if not near.is_empty() and placement != @model.placement(request, []) { @swayed += 1 }
    @model.groups.push(Group { name: request.name, priority, places: placement.places })
  } else {
    expect not @model.fits(request, @model.names_below(priority))
  }
}

fn Both.move(edit self, at: Int, depth: Int, follows_proposal: Bool) {
  group = @model.groups[at]
  spread = spread_at(depth)
  request = Request { name: group.name, size: group.places.size, priority: group.priority, spread }
  released = Model { ..@model, groups: @model.groups.filter(other => other.name != group.name) }

  var outcome = @tree.move(group.name, spread)
  if outcome is :would_displace(names) {
    @move_proposals += 1
    released.check_proposal(request, names)
    expect names == released.proposal(request)
    if not follows_proposal { return }

    for name in names { @release(name) }
    outcome = @tree.move(group.name, spread)
    expect outcome is :placed(_)
  }

  if outcome is :placed(placement) {
    expect placement == @model.destination(group, spread)
    expect @model.open(placement.places) == placement.places
    if placement.places != group.places { @moves += 1 }
    edit moved = @model.groups.first_where(other => other.name == group.name) else never
    moved.places = placement.places
  } else {
    expect not released.fits(request, released.names_below(group.priority))
  }
}

fn Both.release(edit self, name: Str) {
  @tree.release(name)
  @model.groups.retain(group => group.name != name)
}

// Restores a group to places that may be scattered, closed, taken or repeated.
fn Both.restore(edit self, picks: [u8], priority: Int) {
  if picks.is_empty() or @model.places.is_empty() { return }

  @requests += 1
  places = picks.map(pick => @model.places[pick % @model.places.size])
  group = Group { name: "group {@requests}", priority, places }
  unused = @model.unused()
  if Set.of(places).size == places.size and places.all(place => unused.has(place)) {
    @tree.restore(group)
    @model.groups.push(group)
  } else {
    expect @tree.restore(group) fails :place_taken(_)
  }
}

fn Both.close(edit self, path: [Text]) {
  hit = @model.groups.filter(group => not inside(group.places, path).is_empty())
  expect @tree.close(path) == sparing_order(hit).map(group => group.name)
  @model.closed.push_unique(path)
}

fn Both.reopen(edit self, path: [Text]) {
  @tree.reopen(path)
  @model.closed.retain(other => other != path)
}

fn Both.check_state(self) {
  expect @tree.groups() == @model.groups
  expect @tree.closed_locations() == @model.paths.filter(path => @model.closed.has(path))

  free = @model.free()
  for path in @model.paths { expect @tree.room(path) == inside(free, path).size }
}

// There are few names and priorities, so that steps often meet in one.
type Name = a | b
type Priority = Int where 0 <= it <= 3
type Depth = Int where 0 <= it <= 3
type Capacity = Int where 0 <= it <= 5
type Members = Int where 1 <= it <= 9

type Step =
  | add([Name; 3], Depth, Capacity)
  | place(Members, Priority, Depth, Bool)
  | place_near(u8, Members, Priority, Depth, Bool)
  | release(u8)
  | restore(List<u8>, Priority)
  | close(u8)
  | reopen(u8)
  | move(u8, Depth, Bool)

test "any steps keep the rules" (hosts: [Capacity; 8], steps: List<Step>) {
  var both = Both { tree: Tree.new(levels) }
  for at, places in hosts {
    both.add([at / 4, at / 2 % 2, at % 2].map(bit => copy Name.all[bit].name), places)
  }

  for step in steps {
    match step {
      :add(names, depth, places) => both.add(names[..depth].map(name => copy name.name), places)
      :place(size, priority, depth, follows) => both.place(size, priority, depth, follows)
      :place_near(pick, size, priority, depth, follows) => {
        near = both.model.paths[pick % both.model.paths.size]
        both.place(size, priority, depth, follows, near)
      }
      :release(pick) => {
        groups = both.model.groups
        if not groups.is_empty() { both.release(groups[pick % groups.size].name) }
      }
      :restore(picks, priority) => both.restore(picks, priority)
      :close(pick) => both.close(both.model.paths[pick % both.model.paths.size])
      :reopen(pick) => both.reopen(both.model.paths[pick % both.model.paths.size])
      :move(pick, depth, follows) => {
        groups = both.model.groups
        if not groups.is_empty() { both.move(pick % groups.size, depth, follows) }
      }
    }

    both.check_state()
  }
}

test "a tree that stays crowded for a long time keeps the rules" {
  var rng = random.new(each(0..10)), both = Both { tree: Tree.new(levels) }
  for _ in 0..16 {
    path = List.filled_by(if rng.below(8) == 0 { 2 } else { 3 }, depth => "{rng.below(2 + depth)}")
    both.add(path, 1 + rng.below(6))
  }

  for _ in 0..300 {
    groups = both.model.groups
    match rng.below(10) {
      0 | 1 | 2 => if rng.choice(groups) is some(group) { both.release(group.name) }
      3 => both.restore(List.filled_by(2, _ => u8(rng.below(256))), rng.below(6))
      else =>
        both.place(1 + rng.below(1 + rng.below(14)), rng.below(6), rng.below(4), rng.below(2) == 0)
    }

    both.check_state()
  }

  expect both.proposals >= 20
}

test "a crowded tree whose locations close and whose groups move keeps the rules" {
  var rng = random.new(each(0..10)), both = Both { tree: Tree.new(levels) }
  for step in 0..600 {
    if step < 12 or step % 50 == 0 {
      depth = if rng.below(8) == 0 { rng.below(3) } else { 3 }
      both.add(List.filled_by(depth, level => "{rng.below(2 + level)}"), 1 + rng.below(6))
    }

    model = both.model
    match rng.below(18) {
      0 | 1 => if rng.choice(model.groups) is some(group) { both.release(group.name) }
      2 => both.restore(List.filled_by(2, _ => u8(rng.below(256))), rng.below(6))
      3 => both.close(rng.choice(model.paths) else never)
      4 | 5 => if model.closed.size > 1 { both.reopen(rng.choice(model.closed) else never) }
      6..=11 => if not model.groups.is_empty() {
        both.move(rng.below(model.groups.size), rng.below(4), rng.below(2) == 0)
      }
      else =>
        both.place(1 + rng.below(1 + rng.below(10)), rng.below(6), rng.below(4), rng.below(2) == 0)
    }

    both.check_state()
  }

  expect both.proposals >= 10 and both.moves >= 10 and both.move_proposals >= 3
}

test "a busy tree whose groups wish to be near its locations keeps the rules" {
  var rng = random.new(each(0..10)), both = Both { tree: Tree.new(levels) }
  for step in 0..400 {
    if step < 20 or step % 50 == 0 {
      depth = if rng.below(8) == 0 { rng.below(3) } else { 3 }
      both.add(List.filled_by(depth, level => "{rng.below(2 + level)}"), 1 + rng.below(6))
    }

    model = both.model
    path = rng.choice(model.paths) else never
    match rng.below(18) {
      0..=4 => if rng.choice(model.groups) is some(group) { both.release(group.name) }
      5 => both.close(path)
      6 | 7 => if rng.choice(model.closed) is some(closed) { both.reopen(closed) }
      8 => if not model.groups.is_empty() {
        both.move(rng.below(model.groups.size), rng.below(4), rng.below(2) == 0)
      }
      else => {
        size = 1 + rng.below(1 + rng.below(16))
        both.place(size, rng.below(6), rng.below(4), rng.below(2) == 0, near: path)
      }
    }

    both.check_state()
  }

  expect both.swayed >= 20 and both.proposals >= 5
}

// Costs only tie, and sparing only reaches another branch, where many groups share a priority and
// are scattered. The histories above seldom get there.
test "a tree that's full of scattered groups gets the model's proposals" {
  var rng = random.new(each(0..40)), both = Both { tree: Tree.new(levels) }
  for host in 0..6 {
    both.add(["{host % 2}", "{host % 4}", "{host}"], 4 + rng.below(4))
  }

  scatter = rng.below(4)
  while both.model.free().size > 0 {
    var free = both.model.free()
    for _ in 0..scatter {
      free.swap(rng.below(min(4, free.size)), rng.below(free.size))
    }

    picks =
      free.first_items(1 + rng.below(4)).map(place => u8(both.model.places.find(place) else never))
    both.restore(picks, priority: Int(rng.below(5) == 0))
  }

  // A release changes the order in which the tree stores the others.
  both.release(both.model.groups[0].name)
  if each(false, true) { both.close(["1", "1", "5"]) }
  for depth in 0..=levels.size {
    for size in 5..=9 { both.place(size, 2, depth, follows_proposal: false) }
  }

  for size in 1..=4 { both.place(size, 2, levels.size, follows_proposal: false) }
  expect both.proposals >= 10
}

// The other trees have at most four parts in a branch.
test "a branch with many parts is divided as the model divides it" {
  var rng = random.new(each(0..10)), both = Both { tree: Tree.new(levels) }
  for host in 0..24 { both.add(["zone", "{rng.below(2)}", "{host}"], rng.below(9)) }

  for _ in 0..30 {
    both.place(1 + rng.below(24), 0, 0, follows_proposal: false)
    groups = both.model.groups
    if rng.below(3) > 0 and rng.choice(groups) is some(group) { both.release(group.name) }
  }

  both.check_state()
}

// Here many parts have equal room, and there are more parts than members, or fewer.
test "a tree with one level is divided as the model divides it" {
  var rng = random.new(each(0..10)), both = Both { tree: Tree.new(levels) }
  largest = 2 + rng.below(7)
  for host in 0..each(30, 70) { both.add(["{host}"], rng.below(largest + 1)) }

  // The tree's own places go first, so what's left of a group may fit in one part.
  both.add([], rng.below(4))
  for _ in 0..25 {
    both.place(1 + rng.below(1 + rng.below(50)), 0, 0, follows_proposal: false)
    groups = both.model.groups
    if groups.is_empty() { continue }

    at = rng.below(groups.size)
    host = groups[at].places[0].location
    both.close(host)
    both.move(at, 0, follows_proposal: false)
    both.reopen(host)
    if rng.below(3) > 0 { both.release(groups[at].name) }
  }

  both.check_state()
  expect both.moves >= 5
}
