// Makes each call on both a Tree and the model, and expects the same answer from each.

import placement { Group, Place, Request, Tree }
import ./model { Model, inside, sparing_order, spread_at }

pub data Both {
  tree: Tree,
  model: Model = Model {},
  requests: Int = 0,
  proposals: Int = 0,
  swayed: Int = 0,  // How many groups a wish has sent to another branch.
  moves: Int = 0,
  move_proposals: Int = 0,
}

pub fn Both.add(edit self, path: [Text], places: Int) {
  if @model.places.any(place => place.location == path) {
    expect @tree.add(path, places) fails :already_has_places(_)
    return
  }

  @tree.add(path, places)
  for depth in 0..=path.size { @model.paths.push_unique(path[..depth]) }
  for number in 0..places { @model.places.push(Place { location: path, number }) }
}

pub fn Both.place(
  edit self,
  size: Int,
  priority: Int,
  depth: Int,
  follows_proposal: Bool,
  near: [Text] = [],
) {
  @requests += 1
  request = Request { name: "group {@requests}", size, priority, spread: spread_at(depth) }

  var outcome = @tree.place(request, near)
  if outcome is :would_displace(names) {
    @proposals += 1
    @model.check_proposal(request, names)
    expect names == @model.proposal(request)
    if not follows_proposal { return }

    for name in names { @release(name) }
    outcome = @tree.place(request, near)
    expect outcome is :placed(_)
  }

  if outcome is :placed(placement) {
    @model.check_placement(request, near, placement)
    expect placement == @model.placement(request, near)
    if not near.is_empty() and placement != @model.placement(request, []) { @swayed += 1 }
    @model.groups.push(Group { name: request.name, priority, places: placement.places })
  } else {
    expect not @model.fits(request, @model.names_below(priority))
  }
}

pub fn Both.move(edit self, at: Int, depth: Int, follows_proposal: Bool) {
  group = @model.groups[at]
  spread = spread_at(depth)
  request = Request { name: group.name, size: group.places.size, priority: group.priority, spread }
  released = Model { ..@model, groups: @model.groups.filter(other => other.name != group.name) }

  var outcome = @tree.move(group.name, spread)
  if outcome is :would_displace(names) {
    @move_proposals += 1
    released.check_proposal(request, names)
    expect names == released.proposal(request)
    if not follows_proposal { return }

    for name in names { @release(name) }
    outcome = @tree.move(group.name, spread)
    expect outcome is :placed(_)
  }

  if outcome is :placed(placement) {
    expect placement == @model.destination(group, spread)
    expect @model.open(placement.places) == placement.places
    if placement.places != group.places { @moves += 1 }
    edit moved = @model.groups.first_where(other => other.name == group.name) else never
    moved.places = placement.places
  } else {
    expect not released.fits(request, released.names_below(group.priority))
  }
}

pub fn Both.release(edit self, name: Str) {
  @tree.release(name)
  @model.groups.retain(group => group.name != name)
}

// Restores a group to places that may be scattered, closed, taken or repeated.
pub fn Both.restore(edit self, picks: [u8], priority: Int) {
  if picks.is_empty() or @model.places.is_empty() { return }

  @requests += 1
  places = picks.map(pick => @model.places[pick % @model.places.size])
  group = Group { name: "group {@requests}", priority, places }
  unused = @model.unused()
  if Set.of(places).size == places.size and places.all(place => unused.has(place)) {
    @tree.restore(group)
    @model.groups.push(group)
  } else {
    expect @tree.restore(group) fails :place_taken(_)
  }
}

pub fn Both.close(edit self, path: [Text]) {
  hit = @model.groups.filter(group => not inside(group.places, path).is_empty())
  expect @tree.close(path) == sparing_order(hit).map(group => group.name)
  @model.closed.push_unique(path)
}

pub fn Both.reopen(edit self, path: [Text]) {
  @tree.reopen(path)
  @model.closed.retain(other => other != path)
}

pub fn Both.check_state(self) {
  expect @tree.groups() == @model.groups
  expect @tree.closed_locations() == @model.paths.filter(path => @model.closed.has(path))

  free = @model.free()
  for path in @model.paths { expect @tree.room(path) == inside(free, path).size }
}
