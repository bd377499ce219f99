// Rules that span several calls. This file is only here for its proofs, and users can't import it.

import ./placement { Request, Tree }

// No place is given twice, either to two groups or to two members of one.
pub proof fn no_place_is_given_twice(tree: Tree, name: Text, other_name: Text) {
  claim if tree.group(name) returns some(group) and tree.group(other_name) returns some(other) {
    every at, place in group.places {
      every other_at, other_place in other.places {
        place != other_place or (name == other_name and at == other_at)
      }
    }
  }
}

// Once the groups that a proposal names are released, the same request is placed.
pub fn follow_proposal(edit tree: Tree, request: Request) -> Bool {
  claim succeeds and result

  outcome = tree.place(request) catch _ { return true }
  :would_displace(names) = outcome else return true
  for at, name in names {
    invariant tree.is_after_leaving(old tree, names[..at])

    tree.release(name)
  }

  tree.place(request) is :placed(_)
}
