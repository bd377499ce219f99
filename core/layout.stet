// The shape of a tree: which location is inside which, and which are closed. A location's id is its
// position in `locations`, and a *branch* is a location together with all that's inside it.

// The id of the location that has all the others inside it. Its path is empty.
pub const root = 0

pub data Location {
  path: List<Text>,
  lineage: List<Size>,  // The ids on the way from the root to this location, including both.
  parts: List<Size>,    // The locations directly inside this one, in the order they were added.
  is_closed_itself: Bool = false,
  is_open: Bool = true,  // Neither it nor any location around it is closed.
}

pub type Layout {
  pub readonly locations: List<Location>,
  pub readonly levels: List<List<Size>>,  // The ids at each depth. The root is alone at depth 0.
  ids: Map<List<Text>, Size>,
}
  claim @locations.size > 0 and @locations[root].path.is_empty()
  claim every location in @locations {
    location.lineage.size == location.path.size + 1 and location.path.size < @levels.size
  }
  // A lineage has the location at each prefix of the path.
  claim every id, location in @locations { location.lineage.last() == id }
  claim every location in @locations {
    every depth, outer in location.lineage {
      outer < @locations.size
        and @locations[outer].lineage == location.lineage[..depth + 1]
        and @locations[outer].path == location.path[..depth]
    }
  }
  // Each location but the root is listed once, as a part of its parent.
  claim every id, location in @locations {
    location.parts.all_distinct(part => part) and every part in location.parts {
      part < @locations.size and parent_of(@locations[part]) == id
    }
  }
  claim every id, location in @locations {
    if parent_of(location) is some(parent) { @locations[parent].parts.has(id) }
  }
  claim every location in @locations { location.parts.is_sorted() }
  // The levels and the ids are indexes of the locations.
  claim every id, location in @locations { @levels[location.path.size].has(id) }
  claim every depth, level in @levels {
    every id in level { id < @locations.size and @locations[id].path.size == depth }
  }
  claim every level in @levels { level.is_sorted() }
  claim every id, location in @locations { @ids.get(location.path) == id }
  claim every path, id in @ids { id < @locations.size and @locations[id].path == path }
  claim every location in @locations {
    location.is_open == every outer in location.lineage { not @locations[outer].is_closed_itself }
  }

pub spec fn parent_of(location: Location) -> Size? {
  location.lineage.get(location.lineage.size - 2)
}

pub spec fn Layout.depth(self, id: Int) -> Int { @locations.get(id)?.path.size else 0 }

pub spec fn Layout.is_inside(self, id: Size, branch: Size) -> Bool {
  @locations.get(id) is some(location) and location.lineage.has(branch)
}

// Going out from `near`, we come to a location that has `branch` before one that has `other`.
pub spec fn Layout.is_nearer(self, branch: Size, other: Size, near: Size) -> Bool {
  // So naming the root is the same as naming no location.
  claim if near == root and other < @locations.size { not result }

  any outer in 0..@locations.size {
    @is_inside(near, outer) and @is_inside(branch, outer) and not @is_inside(other, outer)
  }
}

pub spec fn Layout.is_open(self, id: Size) -> Bool {
  @locations.get(id) is some(location) and location.is_open
}

// The location's free places count as room in the branch.
pub spec fn Layout.is_open_inside(self, id: Size, branch: Size) -> Bool {
  @is_inside(id, branch) and @is_open(id)
}

// Returns a layout that has only the root, and takes paths of up to `max_depth` names.
pub fn Layout.new(max_depth: Size) -> Layout {
  claim result.levels.size == max_depth + 1
  claim result.locations.size == 1 and result.locations[root].parts.is_empty()
  claim not result.locations[root].is_closed_itself

  var levels = List.filled(max_depth + 1, List<Size>()), ids = Map<List<Text>, Size>()
  levels[0].push(root)
  ids[[]] = root
  Layout { locations: [Location { path: [], lineage: [root], parts: [] }], levels, ids }
}

pub fn Layout.find(self, path: [Text]) -> Size? {
  claim if result is some(id) {
    id < @locations.size and @locations[id].path == path
  } else {
    every location in @locations { location.path != path }
  }

  try @ids.get(path)
}

// Returns whether a location is in a branch, open or not.
pub fn Layout.lies_in(self, id: Size, branch: Size) -> Bool {
  claim result == @is_inside(id, branch)

  @locations.get(id) is some(location) and location.lineage.has(branch)
}

// Returns the branch at `depth` in which a location's free places count as room. There's none if
// the location is closed, or its path is shorter than that.
pub fn Layout.open_branch_at(self, id: Size, depth: Size) -> Size? {
  proved require id < @locations.size
  claim if result is some(branch) { branch < @locations.size }
  claim every branch in 0..@locations.size {
    (result == branch) == (@depth(branch) == depth and @is_open_inside(id, branch))
  }

  if not @locations[id].is_open { return none }
  try @locations[id].lineage.get(depth)
}

// Adds a location directly inside `parent`, and returns its id.
pub fn Layout.add_part(edit self, parent: Size, name: Str) -> Size {
  proved require parent < @locations.size and @locations[parent].path.size + 1 < @levels.size
  proved require every location in @locations { location.path != @locations[parent].path + [name] }

  claim result == old @locations.size and @locations.size == result + 1
  claim @levels.size == old @levels.size
  claim @locations[result].path == (old @locations)[parent].path + [name]
  claim @locations[result].parts.is_empty() and not @locations[result].is_closed_itself
  claim every id, was in old @locations {
    @locations[id].path == was.path
      and @locations[id].lineage == was.lineage
      and @locations[id].is_closed_itself == was.is_closed_itself
      and @locations[id].is_open == was.is_open
      and @locations[id].parts == if id == parent { was.parts + [result] } else { was.parts }
  }

  id = @locations.size
  var part = Location { ..@locations[parent], parts: [], is_closed_itself: false }
  part.path.push(name)
  part.lineage.push(id)

  @locations[parent].parts.push(id)
  @levels[part.path.size].push(id)
  @ids[part.path] = id
  @locations.push(part)
  id
}

// Closes or reopens just this location. Those inside it stay closed if they're closed themselves.
pub fn Layout.set_closed(edit self, branch: Size, is_closed: Bool) {
  proved require branch < @locations.size
  claim @is_after_setting(old self, branch, is_closed)

  @locations[branch].is_closed_itself = is_closed
  for id in 0..@locations.size {
    is_open = @locations[id].lineage.all(outer => not @locations[outer].is_closed_itself)
    @locations[id].is_open = is_open
  }
}

// This is the earlier layout, with just this one location closed or reopened.
pub spec fn Layout.is_after_setting(self, earlier: Layout, branch: Size, is_closed: Bool) -> Bool {
  @levels == earlier.levels
    and @locations.size == earlier.locations.size
    and every id, was in earlier.locations {
      @locations[id].path == was.path
        and @locations[id].lineage == was.lineage
        and @locations[id].parts == was.parts
        and @locations[id].is_closed_itself
          == if id == branch { is_closed } else { was.is_closed_itself }
    }
}

// Whatever is in a branch, apart from the branch's own location, is in exactly one of its parts.
pub proof fn inside_one_part(layout: Layout, id: Size, branch: Size) {
  require id < layout.locations.size, branch < layout.locations.size

  spec parts = layout.locations[branch].parts
  spec lineage = layout.locations[id].lineage
  spec depth = layout.locations[branch].path.size
  claim every part in parts {
    layout.is_inside(id, part) == (lineage.get(depth + 1) == part)
  }

  claim (layout.is_inside(id, branch) and id != branch)
    == (lineage.get(depth + 1) is some(part) and parts.has(part))
}

// Each prefix of a location's path is a location too.
pub proof fn outer_exists(layout: Layout, path: [Text], outer: List<Text>) {
  require layout.find(path) is not none, outer.is_prefix_of(path)
  claim layout.find(outer) is not none

  if layout.find(path) is some(id) {
    prove layout.locations[layout.locations[id].lineage[outer.size]].path == outer
  }
}

// A location is closed if any location on its path is.
pub proof fn closed_all_through(layout: Layout, branch: Size, id: Size) {
  require branch < layout.locations.size, id < layout.locations.size
  claim if layout.locations[branch].is_closed_itself and layout.is_open(id) {
    not layout.locations[branch].path.is_prefix_of(layout.locations[id].path)
  }

  inside_by_path(layout, id, branch)
}

// A location is in a branch exactly when its path starts with the branch's.
pub proof fn inside_by_path(layout: Layout, id: Size, branch: Size) {
  require id < layout.locations.size, branch < layout.locations.size

  spec outer = layout.locations[branch].path
  spec location = layout.locations[id]
  claim layout.is_inside(id, branch) == outer.is_prefix_of(location.path)

  if outer.is_prefix_of(location.path) {
    prove layout.locations[location.lineage[outer.size]].path == outer
  }
}
