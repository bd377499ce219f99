import placement { Group, Outcome, Place, Request, Spread, Tree }

// Returns a tree from paths such as "r1/a" and their numbers of places.
pub fn tree_of(levels: [Text], locations: [(Text, Int)]) -> Tree {
  var tree = Tree.new(levels)
  for (path, places) in locations { tree.add(path_of(path), places) }
  tree
}

pub fn racks(locations: [(Text, Int)]) -> Tree { tree_of(["rack", "host"], locations) }

pub fn path_of(text: Str) -> List<Text> { text.split('/').map(name => copy name) }

pub fn at(path: Str, number: Int) -> Place { Place { location: path_of(path), number } }

pub fn request_for(name: Str, size: Int, priority: Int = 0, spread: Spread = :anywhere) -> Request {
  Request { name, size, priority, spread }
}

pub fn shown(places: [Place]) -> Text {
  places.map(place => "{place.location.join("/")}#{place.number}").join(" ")
}

pub fn places_of(tree: Tree, name: Str) -> Text {
  shown(tree.group(name)?.places else panic("{name} isn't placed"))
}

// Expects that the group was placed, and that the tree agrees on where. Returns its branch and
// places, as in "r1: r1/a#0 r1/b#0".
pub fn where_placed(tree: Tree, name: Str, outcome: Outcome) -> Text {
  :placed(placement) = outcome else panic("{name} wasn't placed")
  expect places_of(tree, name) == shown(placement.places)
  "{placement.branch.join("/")}: {shown(placement.places)}"
}

// Places a group that has to fit, and returns its places, as in "r1/a#0 r1/a#1".
pub fn seat(edit tree: Tree, request: Request) -> ignorable Text {
  :placed(placement) = tree.place(request) else panic("{request.name} wasn't placed")
  shown(placement.places)
}

// Restores a group to places that are written as `shown` writes them.
pub fn put(edit tree: Tree, name: Str, places: Str, priority: Int = 1) {
  parsed = places.words().map(word => {
    (path, number) = word.cut('#')
    at(path, number?.to_int() else panic("{word} has no number"))
  })

  tree.restore(Group { name, priority, places: parsed })
}
