// Rules that span several calls. This file is only here for its proofs, and users can't import it.

import ./placement { Request, Tree, one_is_not_enough, still_no_room }

// No place is given twice, either to two groups or to two members of one.
pub proof fn no_place_is_given_twice(tree: Tree, name: Text, other_name: Text) {
  claim if tree.group(name) returns some(group) and tree.group(other_name) returns some(other) {
    every at, place in group.places {
      every other_at, other_place in other.places {
        place != other_place or (name == other_name and at == other_at)
      }
    }
  }
}

// Once the groups that a proposal names are released, the same request is placed.
pub fn follow_proposal(edit tree: Tree, request: Request) -> Bool {
  claim succeeds and result

  outcome = tree.place(request) catch _ { return true }
  :would_displace(names) = outcome else return true
  for at, name in names {
    invariant tree.is_after_leaving(old tree, names[..at])

    tree.release(name)
  }

  tree.place(request) is :placed(_)
}

// Important work is never named in vain. If a proposal names a group, then no choice of groups
// below its priority would have made room. Nor would any below the request's, after `:no_room`.
pub fn release_lower_instead(
  edit tree: Tree,
  request: Request,
  priority: Int,
  names: [Text],
) -> Bool {
  claim succeeds and result

  outcome = tree.place(request) catch _ { return true }
  is_said_to_be_needed = match outcome {
    :placed(_) => false
    :would_displace(named) => named.any(name => tree.group(name)?.priority == priority)
    :no_room => priority == request.priority
  }

  if not is_said_to_be_needed { return true }
  for at, name in names {
    invariant tree.is_after_leaving(old tree, names[..at])
    invariant (old tree).are_below(names[..at], priority)

    group = tree.group(name) else return true
    if group.priority >= priority { return true }
    tree.release(name)
  }

  proof still_no_room(old tree, tree, request, priority, names)
  tree.place(request) is not :placed(_)
}

// Many members never leave where one smaller group would do. If a group has fewer members than a
// proposal loses, and no higher a priority than one that it names, releasing it doesn't make room.
pub fn release_one_instead(edit tree: Tree, request: Request, name: Text) -> Bool {
  claim succeeds and result

  outcome = tree.place(request) catch _ { return true }
  :would_displace(names) = outcome else return true
  alone = tree.group(name) else return true

  var members: i128 = 0, is_no_higher = false
  for at, named in names {
    invariant members == tree.members_named(names[..at])
    invariant if is_no_higher {
      any earlier in names[..at] {
        tree.group(earlier) is some(group) and alone.priority <= group.priority
      }
    }

    group = tree.group(named) else return false
    members += group.places.size
    if alone.priority <= group.priority { is_no_higher = true }
  }

  if not is_no_higher or members <= alone.places.size { return true }
  tree.release(name)
  proof one_is_not_enough(old tree, tree, request, name)
  tree.place(request) is not :placed(_)
}
