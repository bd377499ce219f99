# placement

A Stet package that places all members of a group in the tightest branch of a capacity tree, or
none of them, and proposes lower-priority groups to displace. It suits processes that want one rack,
or a team that wants desks on one floor.

Add it to your project with `stet add PATH/TO/THIS/FOLDER local/placement`, and then:

```stet
import local/placement { Request, Tree }

fn main() {
  var tree = Tree.new(["rack", "host"])  // The levels, from widest to narrowest.
  tree.add(["r1", "a"], 4)               // Host a, in rack r1, has 4 places.
  tree.add(["r1", "b"], 2)
  tree.add(["r2", "c"], 3)

  for request in [
    Request { name: "batch", size: 2, priority: 1, spread: :anywhere },
    Request { name: "train", size: 5, priority: 7, spread: :within("rack") },
    Request { name: "giant", size: 5, priority: 9, spread: :within("host") },
  ] {
    match tree.place(request) {
      :placed(placement) => Console.print("{request.name} is in {placement.branch.join("/")}")
      :would_displace(names) => Console.print("{request.name} fits if {names.join(", ")} leaves")
      :no_room => Console.print("{request.name} doesn't fit")
    }
  }
}
```
```text
batch is in r1/b
train fits if batch leaves
giant doesn't fit
```

A proposal changes nothing. To act on it, stop the groups that it names, `release` each, and `place`
the request again. demo/main.stet does that: run it with `stet run demo/main.stet`.

| Call | What it does |
|-|-|
| `Tree.new(levels)` | Makes a tree with no places. |
| `add(path, places)` | Gives a location its places, numbered from 0. You can add locations at any time. A shorter path is for places that are in no narrower location, such as desks that are on a floor but in no room. |
| `place(request)` | Takes a place for each member, in the branch with the least room that holds them all, on the narrowest level that has one. Otherwise it returns a proposal, or `:no_room`. A higher priority is more important. |
| `release(name)` | Frees a group's places. |
| `room(path)` | Counts the free places in a branch. `[]` is the whole tree. |
| `group(name)`, `groups()` | Return groups with their priorities and places. |
| `restore(group)` | Gives a group exactly the places that it lists. Use it after a restart, or to move the groups to a new tree when locations have gone. |

A bad call fails with a `Problem`, and changes nothing. A tree is a plain value, so you can try a
request on a copy. NOTES.md says how ties are broken, and how a proposal is chosen.

`place` scans the levels that it tries, and a proposal also reads every group. On 100,000 hosts of 8
places, a placement took about 0.15 ms, and clearing a rack among 120,000 groups about 40 ms. Only
the places that are taken use memory.

## What's proved
These hold for every tree and request, in each call that returns.
- A group gets a place for each member, or nothing changes. No other group is touched.
- No place is given twice, and a place is free exactly when no group has it.
- `place` puts a group in one branch within its spread. No branch on a narrower level had room for
  it, and none on that level had room with less to spare.
- A group that fits in the free places is always placed.
- A proposal names only lower priorities. If any one of them stayed, the group would fit nowhere
  within its spread. If you release them all and ask again, it's placed.
- `:no_room` means that displacing every lower priority wouldn't make room.

## What's only tested
- That `add` gives a location the places that you asked for, that `restore` accepts free places, and
  what `groups()` lists.
- How ties are broken, how a group is divided within its branch, and which proposal is chosen when
  several would do. A proposal isn't always the smallest possible.
- That calls end, and don't panic. Some indexes and sums are checked at run time.

tests/model.tests checks random histories against a plain model, and test/large_tree.stet runs large
trees.
