# placement

This Stet package finds places for a group whose members should be close together, such as processes
that want one rack, or a team that wants desks on one floor. You describe nested locations and how
many places each has, and then make a request for each group. The package places the whole group as
tightly as it can, or places none of it. If the group would fit once some less important ones left,
it tells you which. It only keeps the books, so starting and stopping the work is up to you.

## Getting started
Create a program, and add this package to it:

```sh
stet new scheduler tool empty
cd scheduler
stet add PATH/TO/THIS/FOLDER local/placement
```

Put this in src/main.stet:

```stet
import local/placement { Request, Tree }

fn main() {
  var tree = Tree.new(["rack", "host"])  // The levels, from widest to narrowest.
  tree.add(["r1", "a"], 4)               // Host a, in rack r1, has 4 places.
  tree.add(["r1", "b"], 2)
  tree.add(["r2", "c"], 3)

  for request in [
    Request { name: "batch", size: 2, priority: 1, spread: :anywhere },
    Request { name: "train", size: 5, priority: 7, spread: :within("rack") },
    Request { name: "giant", size: 5, priority: 9, spread: :within("host") },
  ] {
    match tree.place(request) {
      :placed(placement) => Console.print("{request.name} is in {placement.branch.join("/")}")
      :would_displace(names) => Console.print("{request.name} fits if {names.join(", ")} leaves")
      :no_room => Console.print("{request.name} doesn't fit")
    }
  }
}
```

Then `stet run` prints:

```text
batch is in r1/b
train fits if batch leaves
giant doesn't fit
```

A *branch* is a location and all that's inside it, and its *room* is its free places that aren't
closed. A request's *spread* is the widest level that it accepts, and a higher *priority* is more
important. `place` takes the narrowest level on which some branch has room for the whole group.
There it takes the *snuggest* branch, which is the one with the least room that's enough. So `batch`
gets host b, and leaves the larger hosts for larger groups.

## The calls
| Call | What it does |
|-|-|
| `Tree.new(levels)` | Makes a tree with no places. |
| `add(path, places)` | Gives a location its places, numbered from 0. That fails if it already has some, but you can add other locations at any time. A shorter path is for places that are in no narrower location, such as desks that are on a floor but in no room. |
| `place(request)` | Takes a place for each member. If the group doesn't fit, it returns a proposal, or `:no_room`. |
| `place(request, near: path)` | Does the same, but on the narrowest level it takes the branch that's nearest to the location at `path`, and only then the snuggest. |
| `release(name)` | Frees a group's places. |
| `room(path)` | Counts the free places in a branch that aren't closed. `[]` is the whole tree. |
| `group(name)`, `groups()` | Return groups with their priorities and places. |
| `move(name, spread)` | Gets a placed group onto open places. If it can't, it changes nothing, and returns a proposal, or `:no_room`. |
| `close(path)` | Takes a branch out of use, with any places that you add to it later. Groups keep the places that they have. Returns the names of those with a place there, by higher priority, then larger, then older. |
| `reopen(path)` | Undoes the closing of just that path. A host that you closed stays closed when its rack reopens. |
| `closed_locations()` | Returns the paths that are themselves closed. |
| `restore(group)` | Gives a group exactly the places that it lists, even closed ones. Use it for a group that's already running, when you fill a new tree. |

A bad call fails with a `Problem`, and changes nothing. A tree is a plain value, so you can try a
request on a copy. NOTES.md has the finer rules, such as how a group is divided within its branch,
and the steps by which a proposal is chosen.

## When a group doesn't fit
If there would be room once some groups of a lower priority left, `place` returns their names. This
*proposal* changes and reserves nothing. To act on it, stop the groups that it names, `release`
each, and `place` the request again. Each of them leaves whole, with any members in other branches,
and the package doesn't place it elsewhere. demo/main.stet acts on a proposal, and you can run it
from this folder with `stet run demo/main.stet`.

A proposal looks at every branch within the spread. It prefers to displace the lowest priority, then
to lose the fewest members, and then to clear the narrowest branch. So closeness only breaks ties,
and a request that fits in the free places within its spread displaces nobody.

## Near a location
A request can come with a *wish*, which names a location, on any level, that the group would like to
be near.

```stet
import local/placement { Request, Tree }

fn main() {
  var tree = Tree.new(["rack", "host"])
  tree.add(["r1", "a"], 3)  // The data is here.
  tree.add(["r1", "b"], 3)
  tree.add(["r2", "c"], 2)  // With no wish, the first job would get this exact fit.

  for name in ["first", "second", "third"] {
    request = Request { name, size: 2, priority: 1, spread: :within("host") }
    if tree.place(request, near: ["r1", "a"]) is :placed(placement) {
      Console.print("{name} is in {placement.branch.join("/")}")
    }
  }
}
```
```text
first is in r1/a
second is in r1/b
third is in r2/c
```

`place` goes out from that location until it finds room, and takes the snuggest branch there. It's
only a wish, so read `placement.branch` to see where the group went. You may name a closed or a full
location, but an unknown one fails. The empty path is the same as naming none.

A wish never displaces anyone, and never spreads a group over a wider level: if one far host could
hold the group, it goes there and isn't split over a near rack. A request that doesn't fit gets the
same answer as without the wish, so name the location again when you act on a proposal. A tree
doesn't remember the wish, and `move` takes none.

## Moving a group
`move` gets a placed group onto open places, on the narrowest level that can hold it, in the branch
where it has the most open places already. A tree doesn't remember a group's spread, so you give it
again. The group keeps its priority and its age.

Members that are on open places in that branch stay where they are. Each member keeps its position
in the group's list, so compare the list with the old one to see which to restart. A narrower level
comes before staying put: if one host could hold a group that's spread over a rack, it all goes
there, even with nothing closed.

If no branch can hold the group, nothing changes, and you get the answer that you would by releasing
it and requesting it again. To act on a move's proposal, stop and release the groups that it names,
and `move` again.

## Draining a host
To take a working host out of use, close it, and `move` each group that `close` returns. Acting on a
proposal can release a group that's later in that list. You must then skip it, since moving it would
fail: `if tree.group(name) is none { continue }`. Call `reopen` when the host is back.

## When a host fails
A tree can't tell a dead host from one that's only being drained, so a proposal counts a group on
closed places as still running. It may name a healthy group to spare one that's already down. So
when a host dies, close it and follow this rule:

1. Try to move each group that `close` returns, in that order, and act on no proposal yet.
2. Release all that couldn't move, since they're down anyway.
3. Request each of those again, in the same order, with its size, priority and spread. Now act on
   any proposal. Report the groups that were stopped, and those that found no room.

If several hosts are dead, close them all first, and take each step for all of their groups before
the next. This example is demo/failed_host.stet.

```stet
import local/placement { Request, Tree }

pub data Losses { stopped: List<Text> = [], no_room: List<Text> = [] }

// `requests` has every group's request, and `stop` ends whichever of a group's members still run.
pub fn recover(
  edit tree: Tree,
  dead_hosts: [List<Text>],
  requests: Map<Text, Request>,
  stop: fn(Tree, Str),
) -> Losses {
  var names = Set<Text>()
  for host in dead_hosts { names.extend(tree.close(host)) }

  // This merges the lists of several hosts. It leaves one host's list in its order.
  var down = names.map(name => requests[name])
  down.sort_with((a, b) => a.priority > b.priority)

  // 1. Move the groups that can move, and act on no proposal.
  var stuck = List<Request>()
  for request in down {
    if tree.move(request.name, request.spread) is not :placed(_) { stuck.push(request) }
  }

  // 2. Release all the others.
  for request in stuck {
    stop(tree, request.name)
    tree.release(request.name)
  }

  // 3. Request each of them again. Only running groups hold places now.
  var losses = Losses {}
  for request in stuck {
    var outcome = tree.place(request)
    if outcome is :would_displace(lesser) {
      for name in lesser {
        stop(tree, name)
        tree.release(name)
        losses.stopped.push(name)
      }

      outcome = tree.place(request)
    }

    if outcome is :no_room { losses.no_room.push(request.name) }
  }

  losses
}

fn main() {
  var tree = Tree.new(["rack", "host"]), requests = Map<Text, Request>()
  tree.add(["r1", "a"], 3)
  tree.add(["r1", "b"], 1)
  tree.add(["r1", "c"], 2)

  // The first of these gets r1/c, and the others get r1/a.
  for request in [
    Request { name: "filler", size: 2, priority: 1, spread: :within("rack") },
    Request { name: "big", size: 2, priority: 5, spread: :within("rack") },
    Request { name: "small", size: 1, priority: 3, spread: :within("rack") },
  ] {
    if tree.place(request) is :placed(_) { requests[request.name] = request }
  }

  losses = recover(edit tree, [["r1", "a"]], requests, (_, name) => Console.print("stop {name}"))
  Console.print("stopped to make room: {losses.stopped}, found no room: {losses.no_room}")
  for group in tree.groups() {
    hosts = group.places.map(place => place.location.join("/"))
    Console.print("{group.name} is now on {hosts.join(", ")}")
  }

  tree.reopen(["r1", "a"])
  Console.print("{tree.room([])} places are free once r1/a is back")
}
```
```text
stop big
stop filler
stopped to make room: ["filler"], found no room: []
small is now on r1/b
big is now on r1/c, r1/c
3 places are free once r1/a is back
```

The rule has a cost. A group that's requested again may restart all its members, even those on
healthy hosts, and it counts as new. Groups that were stopped, or found no room, are no longer in
the tree, so request them again once there's room.

## After a restart
Save what `groups()` and `closed_locations()` return. To build the tree again, add the locations,
close those that were closed, and only then `restore` the groups. Closing last gives the same tree,
but it's much slower, since each `close` reads every group that's there. A restored group counts as
new, so restore the groups in the order that `groups()` gave them.

## Limits
**The snuggest branch may be the most scattered.** Only a branch's room counts, and not how many
hosts that room is on. If r1 has four hosts with 1 free place each, and r2 has one with 2 and one
with 3, a request for 4 gets all four hosts of r1, though r2 could hold it on two.

**A proposal may lose more members than it has to.** It names no group that could be spared, but
`place` only looks for one group that would do instead, and not for a better choice of two or more.
If a host is full with groups of 4, 3, 3 and 1, at one priority, a request for 5 names both groups
of 3, though the 4 and the 1 would do. The gap can be wide. If a full host has a group of 100, and
one member of each of 101 groups of 99, a request for 101 there loses 9,999 members where 199 would
do.

**A wish loses to a narrower branch anywhere in the tree,** even if the location that you name has
free places of its own, since those count as being on its level. Say the levels are building, floor
and room, hq/f1 has 50 desks that are in no room, and annex/f9/store has 1. One person who asks to
be near hq/f1 gets the store, in the other building, because a room is narrower than a floor. To
avoid that, give loose places a room of their own: add the 50 desks as hq/f1/open, and that person
gets one of them.

**Each member takes memory,** about 75 bytes and a copy of its path, so limit a size that comes from
outside if your locations are huge. Places that have never been taken use none, and a tree can have
up to 2^56 of them in all. A move that doesn't fit works out its answer on a copy of the tree, and
needs as much memory again while it runs.

## How long the calls take
**Placing** scans the levels that it tries. On 100,000 hosts of 8 places, a placement took 0.15 to
0.2 ms. With no racks, one that needs several hosts took about twice that. Placing or moving a group
with no racks takes at most about four times as long as with zones and racks, even if the group
needs tens of thousands of hosts.

**A wish** adds a search of the locations around the one that you name. On 20,000 hosts in zones and
racks, that adds less than a millisecond, though it can be most of a request's time. With 40 hosts
of 4 places in one zone, and the rest, of 8, in another, naming the large zone turned 2 µs into
66 µs. The search grows with the number of levels: with ten, the worst that we found was about 2 ms.

**Proposals, closing and moves that don't fit** read every group, so they grow with the number of
members in the tree. A proposal reads the groups again for each level within its spread, but not for
each branch. Clearing a rack among 120,000 groups, on 100,000 hosts, took about 50 ms. On 20,000
full hosts of 8 places, with 40,000 groups, each of the calls below takes tens of milliseconds at
most. With 128 places on each host, some can take hundreds.

| Call | Hosts of 8 places | Hosts of 128 places |
|-|-|-|
| A proposal | 10 to 55 ms | About 135 ms, and up to 430 ms with groups scattered over many hosts |
| `close` | 2 to 10 ms | 30 to 40 ms |
| A move that doesn't fit | 6 to 50 ms | About 280 ms, and up to 450 ms with scattered groups |
| A move that fits, `reopen` or `closed_locations` | Under 1 ms | Under 1 ms |

**A restart** with 40,000 groups and 4,000 closed hosts, of 20,000 with 8 places each, took 2 s.
Restoring the groups before closing the hosts took 21 s.

## What's proved
Every call ends, and `Tree.new`, `room`, `group`, `groups` and `closed_locations` never panic. In
the other calls, every index is in range, and a branch's room can't overflow.

The rules below hold for every tree and request, as long as the call doesn't panic or run out of
memory, and Stet's own libraries do what they claim.

**Locations**
- A new tree has no places, no groups and nothing closed.
- `add` gives a location exactly the places that you asked for, and every other location keeps its
  own. It's refused only for a path that's too long, a negative count, a location that already has
  places, or a total above 2^56.
- No other call changes the locations or their numbers of places.
- No place is given twice, and a place is free exactly when no group has it. `room` returns a
  branch's room.

**Closing**
- `place` and `move` never give a place in a closed location, or anywhere inside one. `restore` may.
- `close` and `reopen` change whether that one path is itself closed, and no other call closes or
  reopens anything. Every group keeps its places. They're refused only for an unknown location.
- `close` names exactly the groups that have a place in the branch, each once, by higher priority,
  then larger, then older.
- `closed_locations()` lists exactly the paths that are themselves closed, in the order that they
  came into the tree.

**Groups**
- A group gets a place for each member, or nothing changes. No other group is touched.
- `place` puts a group in one branch within its spread, on the narrowest level that has room for it
  anywhere in the tree, even if you name a location.
- Of that level's branches with enough room, it takes the nearest to `near`, then the one with the
  least room, then the one that was added first. A branch is nearer if its path starts with more of
  `near`, so with no `near` they're all equally near.
- In each location, `place` gives the lowest free numbers.
- A valid request that fits in the free, open places within its spread is always placed.
- Naming a known location never changes whether a group is placed, the level of its branch, or which
  groups a proposal names. Naming an unknown one fails, and changes nothing.
- `restore` accepts a group exactly when its name is unused and it lists one or more places, all
  free and all different. The group gets just those.
- `groups()` lists every group once, oldest first, with its priority and places.

**Moves**
- A move leaves the whole group on open places, with its priority and age, or nothing changes. No
  other group is touched.
- The group ends in one branch within the spread. No branch on a narrower level could hold it,
  counting its own open places. Of those on that level that could, it's the one where it had the
  most open places, then the one with the least room, then the one that was added first.
- Members on open places in that branch keep those places, and their positions in the list.
- If any branch within the spread can hold the group, it's placed. Otherwise you get the same answer
  as if you had released it and requested it again, so the rules for proposals hold here too.
- If you release the groups that a move's proposal names, and move again, the group is placed.

**Proposals**
- A proposal names only lower priorities. If any one of them stayed, the group would fit nowhere
  within its spread. If you release them all and ask again, it's placed.
- Its highest priority is as low as it can be. Whichever groups you release from below that
  priority, the request still isn't placed.
- If releasing a single group would make the room, at no higher a priority than the proposal's
  highest, then the proposal displaces no more members than that group has. Beyond that, it needn't
  displace the fewest members.
- It lists its groups by higher priority, then larger, then older.
- `:no_room` means that displacing every lower priority wouldn't make room.

The claims are on the calls in placement.stet, and terms.stet defines the words that they use. Those
that span several calls are in proved.stet. `stet prove` checks them all.

## What's only tested
`stet test --scripts` runs the tests, which cover these things that no proof does:

- Which proposal is chosen among those with the lowest highest priority: the branch that it starts
  from, including that a narrower one wins a tie, and the groups that it spares.
- That proposals, closing and moving are quick on 20,000 hosts of 8 places, which
  test/proposal_speed.stet and test/closing_speed.stet time, and that a wish adds less than a
  millisecond, which test/near_speed.stet times. The other times above were only measured by hand.
- That a tree with no racks takes at most four times as long to place or move a group as one with
  them, which test/flat_speed.stet times.
- How a group is divided among the parts of its branch, and the order of its places. For a move,
  that's which free places in the branch the members that move get.
- That the example for a dead host runs to the end, and never stops a running group while one that's
  down still holds places. tests/failed_host.tests runs it on random outages.
- Which `Problem` a bad call fails with, and its wording.
- That giving out a released place is quick, however many places its location has taken.
- That `add`, `place`, `release`, `restore`, `close`, `reopen` and `move` don't panic. A few
  counters are checked for overflow at run time, and `place` and `move` use stack for each level.

tests/histories.tests runs random histories on a tree and on a plain model of the rules, and expects
the very same placements, moves and proposals from both. Its trees are small, so
test/large_tree.stet runs large ones, where it checks only that groups are placed, proposals work,
and groups can be moved and restored.
