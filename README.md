# placement

A Stet package that places all members of a group in the tightest branch of a capacity tree, or
none of them, and proposes lower-priority groups to displace. It suits processes that want one rack,
or a team that wants desks on one floor.

Add it to your project with `stet add PATH/TO/THIS/FOLDER local/placement`, and then:

```stet
import local/placement { Request, Tree }

fn main() {
  var tree = Tree.new(["rack", "host"])  // The levels, from widest to narrowest.
  tree.add(["r1", "a"], 4)               // Host a, in rack r1, has 4 places.
  tree.add(["r1", "b"], 2)
  tree.add(["r2", "c"], 3)

  for request in [
    Request { name: "batch", size: 2, priority: 1, spread: :anywhere },
    Request { name: "train", size: 5, priority: 7, spread: :within("rack") },
    Request { name: "giant", size: 5, priority: 9, spread: :within("host") },
  ] {
    match tree.place(request) {
      :placed(placement) => Console.print("{request.name} is in {placement.branch.join("/")}")
      :would_displace(names) => Console.print("{request.name} fits if {names.join(", ")} leaves")
      :no_room => Console.print("{request.name} doesn't fit")
    }
  }
}
```
```text
batch is in r1/b
train fits if batch leaves
giant doesn't fit
```

A proposal changes nothing. To act on it, stop the groups that it names, `release` each, and `place`
the request again. demo/main.stet does that: run it with `stet run demo/main.stet`.

| Call | What it does |
|-|-|
| `Tree.new(levels)` | Makes a tree with no places. |
| `add(path, places)` | Gives a location its places, numbered from 0. You can add locations at any time. A shorter path is for places that are in no narrower location, such as desks that are on a floor but in no room. |
| `place(request)` | Takes a place for each member, in the branch with the least room that holds them all, on the narrowest level that has one. Otherwise it returns a proposal, or `:no_room`. A higher priority is more important. |
| `release(name)` | Frees a group's places. |
| `room(path)` | Counts the free places in a branch. `[]` is the whole tree. |
| `group(name)`, `groups()` | Return groups with their priorities and places. |
| `restore(group)` | Gives a group exactly the places that it lists. Use it after a restart, or to move the groups to a new tree when locations have gone. |

A bad call fails with a `Problem`, and changes nothing. A tree is a plain value, so you can try a
request on a copy. NOTES.md says how ties are broken, and how a proposal is chosen.

A proposal looks at every branch within the spread. It prefers to displace the lowest priority, then
to lose the fewest members, and then to clear the narrowest branch. So closeness only breaks ties,
and a request that fits in the free places within its spread displaces nobody.

A proposal names no group that could be spared, but that doesn't mean the fewest members possible.
`place` looks for one group that would do instead, and not for a better choice of two or more. If a
host is full with groups of 4, 3, 3 and 1, at one priority, a request for 5 names both groups of 3,
though the 4 and the 1 would do. The gap can be wide. If a full host has a group of 100, and one
member of each of 101 groups of 99, a request for 101 there loses 9,999 members where 199 would do.

`place` scans the levels that it tries, and reads every group if the request doesn't fit. A proposal
reads them again for each level within its spread. On 100,000 hosts of 8 places, a placement took
about 0.15 ms, and clearing a rack among 120,000 groups about 50 ms. On 20,000 full hosts with
40,000 groups, a proposal took 10 to 50 ms. Places that have never been taken use no memory. But
each member does, about 75 bytes and a copy of its path, so limit a size that comes from outside if
your locations are huge.

## What's proved
These hold for every tree and request. Every call ends, and `Tree.new`, `room`, `group` and `groups`
never panic. In the other calls, every index is in range, and a branch's room can't overflow. The
rules below cover each call that doesn't panic or run out of memory, and take it that Stet's own
libraries do what they claim.

**Locations**
- A new tree has no places and no groups.
- `add` gives a location exactly the places that you asked for, and every other location keeps its
  own. It's refused only for a path that's too long, a negative count, a location that already has
  places, or a total above 2^56.
- `place`, `release` and `restore` leave the locations and their numbers of places as they were.
- No place is given twice, and a place is free exactly when no group has it. `room` counts the free
  places in a branch.

**Groups**
- A group gets a place for each member, or nothing changes. No other group is touched.
- `place` puts a group in one branch within its spread. No branch on a narrower level had room for
  it, and none on that level had room with less to spare. Of equally snug ones, it's the one that
  was added first. In each location, the group gets the lowest free numbers.
- A valid request that fits in the free places within its spread is always placed.
- `restore` accepts a group exactly when its name is unused and it lists one or more places, all
  free and all different. The group gets just those.
- `groups()` lists every group once, oldest first, with its priority and places.

**Proposals**
- A proposal names only lower priorities. If any one of them stayed, the group would fit nowhere
  within its spread. If you release them all and ask again, it's placed.
- Its highest priority is as low as it can be. Whichever groups you release from below that
  priority, the request still isn't placed.
- It never loses more members than one group has, if releasing just that group would make the room
  and its priority is no higher than the proposal's highest.
- It lists its groups by higher priority, then larger, then older.
- `:no_room` means that displacing every lower priority wouldn't make room.

The claims are on the calls in placement.stet, and those that span several calls are in proved.stet.

## What's only tested
- Which proposal is chosen among those with the lowest highest priority: the branch that it starts
  from, including that a narrower one wins a tie, and the groups that it spares.
- That a proposal is quick on a large tree, which test/proposal_speed.stet times.
- How a group is divided among the parts of its branch, and the order of its places.
- Which `Problem` a bad call fails with, and its wording.
- That giving out a released place is quick, however many places its location has taken.
- That `add`, `place`, `release` and `restore` don't panic. A few counters are checked for overflow
  at run time, and `place` uses stack for each level of the tree.

tests/model.tests runs random histories on a tree and on a plain model of NOTES.md, and expects the
very same placements and proposals from both. Its trees are small, so test/large_tree.stet runs
large ones, where it checks only that groups are placed, proposals work and groups can be restored.
