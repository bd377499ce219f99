# placement

A Stet package that places all members of a group in the tightest branch of a capacity tree, or
none of them, and proposes lower-priority groups to displace. It suits processes that want one rack,
or a team that wants desks on one floor.

Add it to your project with `stet add PATH/TO/THIS/FOLDER local/placement`, and then:

```stet
import local/placement { Request, Tree }

fn main() {
  var tree = Tree.new(["rack", "host"])  // The levels, from widest to narrowest.
  tree.add(["r1", "a"], 4)               // Host a, in rack r1, has 4 places.
  tree.add(["r1", "b"], 2)
  tree.add(["r2", "c"], 3)

  for request in [
    Request { name: "batch", size: 2, priority: 1, spread: :anywhere },
    Request { name: "train", size: 5, priority: 7, spread: :within("rack") },
    Request { name: "giant", size: 5, priority: 9, spread: :within("host") },
  ] {
    match tree.place(request) {
      :placed(placement) => Console.print("{request.name} is in {placement.branch.join("/")}")
      :would_displace(names) => Console.print("{request.name} fits if {names.join(", ")} leaves")
      :no_room => Console.print("{request.name} doesn't fit")
    }
  }
}
```
```text
batch is in r1/b
train fits if batch leaves
giant doesn't fit
```

A proposal changes nothing. To act on it, stop the groups that it names, `release` each, and `place`
the request again. demo/main.stet does that: run it with `stet run demo/main.stet`.

| Call | What it does |
|-|-|
| `Tree.new(levels)` | Makes a tree with no places. |
| `add(path, places)` | Gives a location its places, numbered from 0. You can add locations at any time. A shorter path is for places that are in no narrower location, such as desks that are on a floor but in no room. |
| `place(request)` | Takes a place for each member, in the branch with the least room that holds them all, on the narrowest level that has one. Otherwise it returns a proposal, or `:no_room`. A higher priority is more important. |
| `place(request, near: path)` | The same, but on that level it takes the branch that's nearest to the location at `path`, and only then the one with the least room. |
| `release(name)` | Frees a group's places. |
| `room(path)` | Counts the free places in a branch that aren't closed. `[]` is the whole tree. |
| `group(name)`, `groups()` | Return groups with their priorities and places. |
| `restore(group)` | Gives a group exactly the places that it lists, even closed ones. Use it to fill a new tree, or after a restart, once you've closed what was closed. |
| `close(path)` | Takes a branch out of use, with any places that you add to it later. Groups keep the places that they have. Returns the names of those with a place there, by higher priority, then larger, then older. |
| `reopen(path)` | Undoes the closing of just that path. A host that you closed stays closed when its rack reopens. |
| `closed_locations()` | Returns the paths that are themselves closed, so that you can close them again after a restart. |
| `move(name, spread)` | Gets a placed group onto open places, on the narrowest level that can hold it, in the branch where it has the most already. Otherwise it changes nothing, and returns a proposal, or `:no_room`. |

A bad call fails with a `Problem`, and changes nothing. A tree is a plain value, so you can try a
request on a copy. NOTES.md says how ties are broken, and how a proposal is chosen.

A proposal looks at every branch within the spread. It prefers to displace the lowest priority, then
to lose the fewest members, and then to clear the narrowest branch. So closeness only breaks ties,
and a request that fits in the free places within its spread displaces nobody.

A proposal names no group that could be spared, but that doesn't mean the fewest members possible.
`place` looks for one group that would do instead, and not for a better choice of two or more. If a
host is full with groups of 4, 3, 3 and 1, at one priority, a request for 5 names both groups of 3,
though the 4 and the 1 would do. The gap can be wide. If a full host has a group of 100, and one
member of each of 101 groups of 99, a request for 101 there loses 9,999 members where 199 would do.

`place` scans the levels that it tries, and reads every group if the request doesn't fit. A proposal
reads them again for each level within its spread. On 100,000 hosts of 8 places, a placement took
0.15 to 0.2 ms. With no racks, one that needs several hosts took about twice that. Clearing a rack
among 120,000 groups took about 50 ms.

A proposal's time grows with the number of members in the tree. On 20,000 full hosts with 40,000
groups, it took 10 to 55 ms where each host has 8 places. Where each has 128, it took about 135 ms,
and up to 430 ms if each group was scattered over many hosts.

Places that have never been taken use no memory. But each member does, about 75 bytes and a copy of
its path, so limit a size that comes from outside if your locations are huge.

## Near a location
Name a location, on any level, that the group would like to be near.

```stet
import local/placement { Request, Tree }

fn main() {
  var tree = Tree.new(["rack", "host"])
  tree.add(["r1", "a"], 3)  // The data is here.
  tree.add(["r1", "b"], 3)
  tree.add(["r2", "c"], 2)  // With no wish, the first job would get this exact fit.

  for name in ["first", "second", "third"] {
    request = Request { name, size: 2, priority: 1, spread: :within("host") }
    if tree.place(request, near: ["r1", "a"]) is :placed(placement) {
      Console.print("{name} is in {placement.branch.join("/")}")
    }
  }
}
```
```text
first is in r1/a
second is in r1/b
third is in r2/c
```

`place` goes out from that location until it finds room, and takes the snuggest branch there. It's
only a wish, so read `placement.branch` to see where the group went. You may name a closed or a full
location, but an unknown one fails. The empty path is the same as naming none.

A wish never displaces anyone, and never spreads a group over a wider level: if one far host could
hold the group, it goes there and isn't split over a near rack. A request that doesn't fit gets the
same answer as without the wish, so name the location again when you act on a proposal. A tree
doesn't remember the wish, and `move` takes none.

That limit holds even if the location that you name has free places of its own, since those count as
being on its level. Say the levels are building, floor and room, hq/f1 has 50 desks that are in no
room, and annex/f9/store has 1. One person who asks to be near hq/f1 gets the store, in the other
building, because a room is narrower than a floor. To avoid that, give loose places a room of their
own: add the 50 desks as hq/f1/open, and that person gets one of them.

A wish adds a search of the locations around the one that you name. On 20,000 hosts in zones and
racks, that adds less than a millisecond, though it can be most of a request's time. With 40 hosts
of 4 places in one zone, and the rest, of 8, in another, naming the large zone turned 2 µs into
66 µs. The search grows with the number of levels: with ten, the worst that we found was about 2 ms.

## When a host fails
A tree can't tell a dead host from one that's only being drained, so a proposal counts a group on
closed places as still running. It may name a healthy group to spare one that's already down. So
when a host dies, close it and follow this rule:

1. Try to move each group that `close` returns, in that order, and act on no proposal yet.
2. Release all that couldn't move, since they're down anyway.
3. Request each of those again, in the same order, with its size, priority and spread. Now act on
   any proposal. Report the groups that were stopped, and those that found no room.

If several hosts are dead, close them all first, and take each step for all of their groups before
the next. This example is demo/failed_host.stet.

```stet
import local/placement { Request, Tree }

pub data Losses { stopped: List<Text> = [], no_room: List<Text> = [] }

// `requests` has every group's request, and `stop` ends whichever of a group's members still run.
pub fn recover(
  edit tree: Tree,
  dead_hosts: [List<Text>],
  requests: Map<Text, Request>,
  stop: fn(Tree, Str),
) -> Losses {
  var names = Set<Text>()
  for host in dead_hosts { names.extend(tree.close(host)) }

  // This merges the lists of several hosts. It leaves one host's list in its order.
  var down = names.map(name => requests[name])
  down.sort_with((a, b) => a.priority > b.priority)

  // 1. Move the groups that can move, and act on no proposal.
  var stuck = List<Request>()
  for request in down {
    if tree.move(request.name, request.spread) is not :placed(_) { stuck.push(request) }
  }

  // 2. Release all the others.
  for request in stuck {
    stop(tree, request.name)
    tree.release(request.name)
  }

  // 3. Request each of them again. Only running groups hold places now.
  var losses = Losses {}
  for request in stuck {
    var outcome = tree.place(request)
    if outcome is :would_displace(lesser) {
      for name in lesser {
        stop(tree, name)
        tree.release(name)
        losses.stopped.push(name)
      }

      outcome = tree.place(request)
    }

    if outcome is :no_room { losses.no_room.push(request.name) }
  }

  losses
}

fn main() {
  var tree = Tree.new(["rack", "host"]), requests = Map<Text, Request>()
  tree.add(["r1", "a"], 3)
  tree.add(["r1", "b"], 1)
  tree.add(["r1", "c"], 2)

  // The first of these gets r1/c, and the others get r1/a.
  for request in [
    Request { name: "filler", size: 2, priority: 1, spread: :within("rack") },
    Request { name: "big", size: 2, priority: 5, spread: :within("rack") },
    Request { name: "small", size: 1, priority: 3, spread: :within("rack") },
  ] {
    if tree.place(request) is :placed(_) { requests[request.name] = request }
  }

  losses = recover(edit tree, [["r1", "a"]], requests, (_, name) => Console.print("stop {name}"))
  Console.print("stopped to make room: {losses.stopped}, found no room: {losses.no_room}")
  for group in tree.groups() {
    hosts = group.places.map(place => place.location.join("/"))
    Console.print("{group.name} is now on {hosts.join(", ")}")
  }

  tree.reopen(["r1", "a"])
  Console.print("{tree.room([])} places are free once r1/a is back")
}
```
```text
stop big
stop filler
stopped to make room: ["filler"], found no room: []
small is now on r1/b
big is now on r1/c, r1/c
3 places are free once r1/a is back
```

The rule has a cost. A group that's requested again may restart all its members, even those on
healthy hosts, and it counts as new. Groups that were stopped, or found no room, are no longer in
the tree, so request them again once there's room.

A move leaves members where they are if they're on open places in the branch that it chooses. Each
member keeps its position in the group's list, so compare the list with the old one to see which to
restart. A narrower level comes before staying put: if one host could hold a group that's spread
over a rack, it all goes there, even with nothing closed. A tree doesn't remember a group's spread,
so you give it again.

**If a host is only being drained,** its groups are still running, so close it and `move` each one.
To act on a move's proposal, stop and release the groups that it names, and `move` again. That can
release a group that's later in `close`'s list, which you must then skip, since moving it would
fail: `if tree.group(name) is none { continue }`.

`close` reads every group. A move that doesn't fit works out its answer on a copy of the tree, and
needs as much memory again while it runs. So both grow with the number of members in the tree. These
times are for 20,000 full hosts with 40,000 groups:

| Call | Hosts of 8 places | Hosts of 128 places |
|-|-|-|
| `close` | 2 to 10 ms | 30 to 40 ms |
| A move that doesn't fit | 6 to 50 ms | About 280 ms, and up to 450 ms with scattered groups |
| A move that fits, `reopen` or `closed_locations` | Under 1 ms | Under 1 ms |

**After a restart, close first.** Add the locations, close those that `closed_locations()` listed,
and only then restore the groups. With 40,000 groups and 4,000 closed hosts, of 20,000 with 8 places
each, that took 2 s. Restoring first took 21 s.

## What's proved
Every call ends, and `Tree.new`, `room`, `group`, `groups` and `closed_locations` never panic. In
the other calls, every index is in range, and a branch's room can't overflow.

The rules below hold for every tree and request, as long as the call doesn't panic or run out of
memory, and Stet's own libraries do what they claim. A *branch* is a location and all that's inside
it, and its *room* is its free places that aren't closed.

**Locations**
- A new tree has no places, no groups and nothing closed.
- `add` gives a location exactly the places that you asked for, and every other location keeps its
  own. It's refused only for a path that's too long, a negative count, a location that already has
  places, or a total above 2^56.
- No other call changes the locations or their numbers of places.
- No place is given twice, and a place is free exactly when no group has it. `room` returns a
  branch's room.

**Closing**
- `place` and `move` never give a place in a closed location, or anywhere inside one. `restore` may.
- `close` and `reopen` change whether that one path is itself closed, and no other call closes or
  reopens anything. Every group keeps its places. They're refused only for an unknown location.
- `close` names exactly the groups that have a place in the branch, each once, by higher priority,
  then larger, then older.
- `closed_locations()` lists exactly the paths that are themselves closed, in the order that they
  came into the tree.

**Groups**
- A group gets a place for each member, or nothing changes. No other group is touched.
- `place` puts a group in one branch within its spread, on the narrowest level that has room for it
  anywhere in the tree, even if you name a location.
- Of that level's branches with enough room, it takes the nearest to `near`, then the one with the
  least room, then the one that was added first. A branch is nearer if its path starts with more of
  `near`, so with no `near` they're all equally near.
- In each location, `place` gives the lowest free numbers.
- A valid request that fits in the free, open places within its spread is always placed.
- Naming a known location never changes whether a group is placed, the level of its branch, or which
  groups a proposal names. Naming an unknown one fails, and changes nothing.
- `restore` accepts a group exactly when its name is unused and it lists one or more places, all
  free and all different. The group gets just those.
- `groups()` lists every group once, oldest first, with its priority and places.

**Moves**
- A move leaves the whole group on open places, with its priority and age, or nothing changes. No
  other group is touched.
- The group ends in one branch within the spread. No branch on a narrower level could hold it,
  counting its own open places. Of those on that level that could, it's the one where it had the
  most open places, then the one with the least room, then the one that was added first.
- Members on open places in that branch keep those places, and their positions in the list.
- If any branch within the spread can hold the group, it's placed. Otherwise you get the same answer
  as if you had released it and requested it again, so the rules for proposals hold here too.
- If you release the groups that a move's proposal names, and move again, the group is placed.

**Proposals**
- A proposal names only lower priorities. If any one of them stayed, the group would fit nowhere
  within its spread. If you release them all and ask again, it's placed.
- Its highest priority is as low as it can be. Whichever groups you release from below that
  priority, the request still isn't placed.
- If releasing a single group would make the room, at no higher a priority than the proposal's
  highest, then the proposal displaces no more members than that group has. Beyond that, it needn't
  displace the fewest members.
- It lists its groups by higher priority, then larger, then older.
- `:no_room` means that displacing every lower priority wouldn't make room.

The claims are on the calls in placement.stet, and those that span several calls are in proved.stet.

## What's only tested
- Which proposal is chosen among those with the lowest highest priority: the branch that it starts
  from, including that a narrower one wins a tie, and the groups that it spares.
- That proposals, closing and moving are quick on 20,000 hosts of 8 places, which
  test/proposal_speed.stet and test/closing_speed.stet time, and that a wish adds less than a
  millisecond, which test/near_speed.stet times. The other times above were only measured by hand.
- That a tree with no racks takes at most four times as long to place or move a group as one with
  them, which test/flat_speed.stet times.
- How a group is divided among the parts of its branch, and the order of its places. For a move,
  that's which free places in the branch the members that move get.
- That the example for a dead host runs to the end, and never stops a running group while one that's
  down still holds places. tests/failed_host.tests runs it on random outages.
- Which `Problem` a bad call fails with, and its wording.
- That giving out a released place is quick, however many places its location has taken.
- That `add`, `place`, `release`, `restore`, `close`, `reopen` and `move` don't panic. A few
  counters are checked for overflow at run time, and `place` and `move` use stack for each level.

tests/model.tests runs random histories on a tree and on a plain model of NOTES.md, and expects the
very same placements, moves and proposals from both. Its trees are small, so test/large_tree.stet
runs large ones, where it checks only that groups are placed, proposals work, and groups can be
moved and restored.
