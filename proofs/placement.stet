part of placement

// No closed path leads to a place whose location is open.
proof fn open_by_path(tree: Tree, spots: [Spot], places: [Place]) {
  spec layout = tree.roster.space.layout

  require are_places_at(layout, places, spots),
    every spot in spots { layout.is_open(spot.location) }

  claim tree.are_open(places)

  prove every at, spot in spots {
    every path: List<Text> {
      if tree.is_closed_itself(path) { not path.is_prefix_of(places[at].location) }
    }
  } by {
    if layout.find(path) is some(branch) { closed_all_through(layout, branch, spot.location) }
  }
}
