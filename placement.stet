// Places all members of a group within the tightest branch of a capacity tree, or none of them, and
// proposes lower-priority groups to displace.

pub module

import ./core/roster { Roster }

// What's wrong with a call. A call that fails changes nothing.
pub type Problem =
  | duplicate_level(Text)
  | path_too_long(List<Text>)
  | unknown_location(List<Text>)
  | already_has_places(List<Text>)
  | negative_places(Int)
  | too_many_places

Problem is Shown {
  fn text(self) -> Text {
    match self {
      :duplicate_level(name) => "two levels are called {name}"
      :path_too_long(path) => "the path {path} has more names than the tree has levels"
      :unknown_location(path) => "there's no location at {path}"
      :already_has_places(path) => "the location at {path} already has its places"
      :negative_places(count) => "a location can't have {count} places"
      :too_many_places => "a tree can't count more than 2^56 places"
    }
  }
}

// Nested locations, and the groups that hold places in them.
pub type Tree { levels: List<Text>, roster: Roster, capacity: Size }
  claim @roster.space.layout.levels.size == @levels.size + 1

// Returns a tree with no places. `levels` names its levels from the widest to the narrowest, as in
// ["zone", "rack", "host"].
pub fn Tree.new(levels: [Text]) -> Tree fails Problem {
  for at, name in levels {
    if levels[..at].has(name) { fail :duplicate_level(name) }
  }

  Tree { levels, roster: Roster.new(levels.size), capacity: 0 }
}

// Gives the location at `path` this many free places, and adds it and the locations around it if
// they're new. A path has a name for each level, as in ["east", "r1", "h1"]. A shorter one is for
// places that are in no narrower location, such as the desks on a floor that are in no room.
pub fn Tree.add(edit self, path: [Text], places: Int) fails Problem {
  claim if fails { identical(self, old self) }

  if path.size > @levels.size { fail :path_too_long(path) }
  if places < 0 { fail :negative_places(places) }
  if places > Size.largest() - @capacity { fail :too_many_places }

  // Adding to its places would count them twice if a location was listed twice by mistake.
  if @roster.space.layout.find(path) is some(known) and @roster.space.places[known].capacity > 0 {
    fail :already_has_places(path)
  }

  @roster.add_location(path, places)
  @capacity += places
}

// Returns how many places are free in the branch at `path`. The empty path is the whole tree.
pub fn Tree.room(self, path: [Text]) -> Size fails Problem {
  id = @roster.space.layout.find(path) else fail :unknown_location(path)
  @roster.space.room[id]
}
