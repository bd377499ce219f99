// Rules that span several calls. This file is only here for its proofs, and users can't import it.
//
// A claim can't make a call that edits a tree. So a rule about such calls is a function that makes
// them and returns whether the rule held, and its claim is that it always returns true. Most rules
// have the form "if this happens, then that does". Each early `return true` is a case where the
// "if" isn't met, such as a bad request or another outcome, so the rule has nothing to say. The
// last expression is the "then".

import ./placement {
  Request, Spread, Tree, nearest_by_path, one_is_not_enough, smaller_makes_no_room, still_no_room,
}

// No place is given twice, either to two groups or to two members of one.
pub proof fn no_place_is_given_twice(tree: Tree, name: Text, other_name: Text) {
  claim if tree.group(name) returns some(group) and tree.group(other_name) returns some(other) {
    every at, place in group.places {
      every other_at, other_place in other.places {
        place != other_place or (name == other_name and at == other_at)
      }
    }
  }
}

// Once the groups that a proposal names are released, the same request is placed.
pub fn follow_proposal(edit tree: Tree, request: Request) -> Bool {
  claim succeeds and result

  outcome = tree.place(request) catch _ { return true }
  :would_displace(names) = outcome else return true
  for at, name in names {
    invariant tree.is_after_leaving(old tree, names[..at])

    tree.release(name)
  }

  tree.place(request) is :placed(_)
}

// Important work is never named in vain. If a proposal names a group, then no choice of groups
// below its priority would have made room. Nor would any below the request's, after `:no_room`.
pub fn release_lower_instead(
  edit tree: Tree,
  request: Request,
  priority: Int,
  names: [Text],
) -> Bool {
  claim succeeds and result

  outcome = tree.place(request) catch _ { return true }
  is_said_to_be_needed = match outcome {
    :placed(_) => false
    :would_displace(named) => named.any(name => tree.group(name)?.priority == priority)
    :no_room => priority == request.priority
  }

  if not is_said_to_be_needed { return true }
  for at, name in names {
    invariant tree.is_after_leaving(old tree, names[..at])
    invariant (old tree).are_below(names[..at], priority)

    group = tree.group(name) else return true
    if group.priority >= priority { return true }
    tree.release(name)
  }

  proof still_no_room(old tree, tree, request, priority, names)
  tree.place(request) is not :placed(_)
}

// Many members never leave where one smaller group would do. If a group has fewer members than a
// proposal loses, and no higher a priority than one that it names, releasing it doesn't make room.
pub fn release_one_instead(edit tree: Tree, request: Request, name: Text) -> Bool {
  claim succeeds and result

  outcome = tree.place(request) catch _ { return true }
  :would_displace(names) = outcome else return true
  alone = tree.group(name) else return true

  var members: i128 = 0, is_no_higher = false
  for at, named in names {
    invariant members == tree.members_named(names[..at])
    invariant if is_no_higher {
      any earlier in names[..at] {
        tree.group(earlier) is some(group) and alone.priority <= group.priority
      }
    }

    group = tree.group(named) else return false
    members += group.places.size
    if alone.priority <= group.priority { is_no_higher = true }
  }

  if not is_no_higher or members <= alone.places.size { return true }

  // The proof takes minutes without this.
  proof smaller_makes_no_room(old tree, request, names, name)
  tree.release(name)
  proof one_is_not_enough(old tree, tree, request, name)
  tree.place(request) is not :placed(_)
}

// A move is placed exactly if releasing the group and requesting it again would be, and otherwise
// it gets the very same answer. So every rule about proposals holds for moves too.
pub fn request_again_instead(edit tree: Tree, name: Text, spread: Spread) -> Bool {
  claim succeeds and result

  group = tree.group(name) else return true
  var other = copy tree
  outcome = tree.move(name, spread) catch _ { return true }

  other.release(name)
  again = other.place(Request { name, size: group.places.size, priority: group.priority, spread })
  if outcome is :placed(_) {
    again is :placed(_)
  } else {
    again is not :placed(_) and again == outcome
  }
}

// Once the groups that a move's proposal names are released, the same move is placed.
pub fn follow_move_proposal(edit tree: Tree, name: Text, spread: Spread) -> Bool {
  claim succeeds and result

  outcome = tree.move(name, spread) catch _ { return true }
  :would_displace(names) = outcome else return true
  for at, named in names {
    invariant tree.is_after_leaving(old tree, names[..at])

    tree.release(named)
  }

  tree.move(name, spread) is :placed(_)
}

// Nobody is given a place in a location that's listed as closed, or anywhere inside it.
pub fn place_while_closed(
  edit tree: Tree,
  request: Request,
  near: [Text],
  path: List<Text>,
) -> Bool {
  claim succeeds and result

  if not tree.closed_locations().has(path) { return true }
  outcome = tree.place(request, near) catch _ { return true }
  :placed(placement) = outcome else return true
  placement.places.all(place => not place.location.starts_with(path))
}

// A group that's moved after I close a location has nothing left there.
pub fn close_and_move(edit tree: Tree, path: List<Text>, name: Text, spread: Spread) -> Bool {
  claim succeeds and result

  _ = tree.close(path) catch _ { return true }
  outcome = tree.move(name, spread) catch _ { return true }
  outcome is not :placed(_) or not tree.close(path).has(name)
}

// Naming a known location never changes whether a group is placed, how wide a level it's spread
// over, or which groups a proposal names.
pub fn place_without_wish_instead(edit tree: Tree, request: Request, near: [Text]) -> Bool {
  claim succeeds and result

  _ = tree.room(near) catch _ { return true }
  var other = copy tree
  plain = other.place(request) catch _ { return true }
  outcome = tree.place(request, near)
  if plain is :placed(far) {
    outcome is :placed(placement) and placement.branch.size == far.branch.size
  } else {
    outcome == plain
  }
}

// A group never leaves a location around the one that I name, if a branch there could hold it on
// the level that it gets.
pub fn place_near(
  edit tree: Tree,
  request: Request,
  near: [Text],
  around: [Text],
  rival: [Text],
) -> Bool {
  claim succeeds and result

  if not (near.starts_with(around) and rival.starts_with(around)) { return true }
  room = tree.room(rival) catch _ { return true }
  outcome = tree.place(request, near) catch _ { return true }
  :placed(placement) = outcome else return true
  if room < request.size or rival.size != placement.branch.size { return true }

  proof nearest_by_path(old tree, request.size, near, around, rival, placement.branch)
  placement.branch.starts_with(around)
}
