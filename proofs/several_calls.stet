// The terms and lemmas that only proved.stet uses. They're a part of placement.stet because they
// read a Tree's private fields.

part of placement

// This tree is what the earlier one became when just the named groups were released.
internal spec fn Tree.is_after_leaving(self, earlier: Tree, names: [Text]) -> Bool {
  was = earlier.roster
  @levels == earlier.levels
    and identical(@roster.space.layout, was.space.layout)
    and (every name in names { was.tenants.has(name) and not @roster.tenants.has(name) })
    and (every name: Text {
      names.has(name) or @roster.tenants.get(name) == was.tenants.get(name)
    })
    and every branch, room in @roster.space.room {
      room == room_without(was.space, tenants_named(was, names), branch)
    }
}

// Displacing every group below `priority` wouldn't make room for the request.
internal spec fn Tree.has_no_room_below(self, request: Request, priority: Int) -> Bool {
  widest_depth(@levels, request.spread) is some(depth)
    and not makes_room(@roster.space, lesser_tenants(@roster, priority), request.size, depth)
}

// Releasing just this group wouldn't make room for the request.
internal spec fn Tree.has_no_room_without(self, request: Request, name: Str) -> Bool {
  widest_depth(@levels, request.spread) is some(depth)
    and @roster.tenants.get(name) is some(tenant)
    and not makes_room(@roster.space, [tenant], request.size, depth)
}

internal spec fn Tree.members_named(self, names: [Text]) -> Int {
  names.sum(name => @roster.tenants.get(name)?.spots.size else 0)
}

// If releasing every group below a priority wouldn't make room, then releasing some of them
// doesn't.
internal proof fn still_no_room(
  earlier: Tree,
  tree: Tree,
  request: Request,
  priority: Int,
  names: [Text],
) {
  require earlier.has_no_room_below(request, priority), earlier.are_below(names, priority)
  require tree.is_after_leaving(earlier, names)

  spec was = earlier.roster
  spec depth = widest_depth(tree.levels, request.spread) else 0
  claim every branch, room in tree.roster.space.room {
    if tree.roster.space.layout.depth(branch) >= depth { room < request.size }
  } by {
    some_free_no_more(was.space, tenants_named(was, names), lesser_tenants(was, priority), branch)
    narrower_is_no_help(was.space, lesser_tenants(was, priority), request.size, depth, branch)
  }
}

// A group can't make the room alone if it has fewer members than a proposal loses, and no higher a
// priority than one that it names.
internal proof fn smaller_makes_no_room(tree: Tree, request: Request, names: [Text], name: Text) {
  spec tenants = tree.roster.tenants

  require widest_depth(tree.levels, request.spread) is some(depth)
    and tree.is_fair_proposal(names, request, depth)
  require tenants.has(name) and tenants[name].spots.size < tree.members_named(names)
  require any named in names { tenants[name].priority <= tenants[named].priority }

  claim tree.has_no_room_without(request, name)

  // The proof is slow without this step.
  spec leaving = tenants_named(tree.roster, names)
  prove members_of(leaving) == tree.members_named(names)
}

// If releasing one group wouldn't make room on the spread's level, it makes none on a narrower one.
internal proof fn one_is_not_enough(earlier: Tree, tree: Tree, request: Request, name: Text) {
  require earlier.has_no_room_without(request, name), tree.is_after_leaving(earlier, [name])

  spec was = earlier.roster
  spec depth = widest_depth(tree.levels, request.spread) else 0
  claim every branch, room in tree.roster.space.room {
    if tree.roster.space.layout.depth(branch) >= depth { room < request.size }
  } by {
    narrower_is_no_help(was.space, [was.tenants[name]], request.size, depth, branch)
  }
}

// If a rival on the chosen branch's level has room, in a location around `near`, then the chosen
// branch is in that location too.
internal proof fn nearest_by_path(
  tree: Tree,
  size: Int,
  near: List<Text>,
  around: List<Text>,
  rival: List<Text>,
  chosen: List<Text>,
) {
  spec space = tree.roster.space
  spec layout = space.layout

  require around.is_prefix_of(near), around.is_prefix_of(rival), rival.size == chosen.size
  require layout.find(rival) is some(other) and space.room[other] >= size
  require layout.find(chosen) is some(branch)
    and layout.find(near) is some(wished)
    and is_nearest(space, branch, size, wished)

  claim around.is_prefix_of(chosen)

  outer_exists(layout, near, around)
  if layout.find(around) is some(outer) {
    prove every id, location in layout.locations {
      layout.is_inside(id, outer) == around.is_prefix_of(location.path)
    } by {
      inside_by_path(layout, id, outer)
    }
  }
}
