test "a location knows its path, its lineage and its parts" {
  var layout = Layout.new(2)
  east = layout.add_part(root, "east")
  west = layout.add_part(root, "west")
  rack = layout.add_part(west, "r1")

  expect layout.locations[rack]
    == Location { path: ["west", "r1"], lineage: [root, west, rack], parts: [] }
  expect layout.locations[root].parts == [east, west]
  expect layout.levels == [[root], [east, west], [rack]]
}

test "one name can be used in several locations" {
  var layout = Layout.new(2)
  east_rack = layout.add_part(layout.add_part(root, "east"), "r1")
  west_rack = layout.add_part(layout.add_part(root, "west"), "r1")

  expect layout.find(["east", "r1"]) == east_rack and layout.find(["west", "r1"]) == west_rack
  expect layout.find([]) == root
  expect layout.find(["r1"]) is none
}
