# Notes

## Open questions about the spec
- **Does "none that could be spared" mean the fewest possible?** Taken as no: it means that if any
  one of the named groups stayed, the new group would fit nowhere within its spread. Another
  proposal may lose far fewer members. Larger groups are spared first, so 100 groups of 99, each
  with one member on a host, are all named where that host's one group of 100 would do. That's an
  extreme: in random histories, one smaller group would have done for 72 of 20,277 proposals. The
  alternative is to search for the fewest members. That's a knapsack problem, whose time grows with
  a branch's groups times the size asked for.
- **Should a proposal keep to the cheapest branch?** Taken as no. Each group in that branch is
  spared if the rest would clear *any* branch, so a proposal can lose more members than the cheapest
  branch would have, though never a higher priority. It too can lose 9,900 where 100 would do. The
  alternative is to spare within the branch first. In random histories that changed 25 of 242,454
  proposals: two lost fewer members, and none lost more. It wouldn't help with the question above.
- **Is a tighter branch worth displacing for?** Taken as no. A group that fits within its spread in
  the free places displaces nobody, and a proposal asks only for enough to fit within that spread,
  since anyone more "could be spared". The group then goes in the tightest branch that is free. So
  it can end up on two hosts where losing just as many members would have cleared one. The
  alternative is to prefer a narrower branch whenever it costs no more.
- **Does a proposal displace anyone?** Taken as no. It changes and reserves nothing, since only the
  caller can make a group leave.

## Rules that must always hold
1. My group gets a place for every member, or nothing changes.
2. No place is given twice.
3. My group is never spread wider than I allow, nor over a wider level when one narrower branch
   could hold it.
4. Of the branches on that level that could hold my group, it gets the snuggest.
5. My group is only named to leave for one of higher priority, and never if it could be spared.
6. If the groups that a proposal names leave, mine fits. I'm told that there's no room only when
   displacing every lower priority wouldn't make any.
7. My group is never named to leave if groups of a priority below mine could make the room.
8. A location has exactly the places that I gave it, whatever is added, placed or released later.

## Other rules
- Of two equally snug branches, the one that was added first is chosen.
- Within its branch, a group takes the location's own places first, and then as few parts as
  possible: it fills the roomiest, and puts the rest in the snuggest part that holds them. Of
  two parts with equal room, the one that was added first is chosen. Its places are listed in the
  order that they were taken.
- In a location, the lowest free numbers are given first.
- Among the branches where its highest priority is as low as it can be, a proposal starts from the
  one that would lose the fewest members, then the fewest groups, then the first.
- The lower priorities that have a place in that branch are spared in this order: higher priority,
  then larger, then older. Each stays if the request would still fit anywhere within its spread. A
  proposal lists those that must leave in the same order.
- A displaced group leaves whole, with its members in other branches, and isn't placed elsewhere.
- A restored group counts as new, so restore groups in the order that `groups()` gave them.
- A location gets its places once. Adding it again fails, unless it had none.
- A group needs at least one member, and a name that no placed group has. Names are compared exactly.
- A tree has at most 2^56 places, which is the most that a size can count.
