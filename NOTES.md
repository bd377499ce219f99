# Notes

## Open questions about the spec
None.

## Rules that must always hold
1. Placing or moving my group gets a place for every member, or changes nothing. It touches no other
   group.
2. No place is given twice.
3. Placing or moving never spreads my group wider than I allow, nor over a wider level when one
   narrower branch could hold it. In a move, the group's own open places count as room.
4. Of the branches on that level that could hold my new group, it gets the nearest to the location
   that I name, and of equally near ones the snuggest. If I name none, or the empty path, all are
   equally near.
5. Naming a known location never changes whether my group is placed, the level that it gets, or
   which groups a proposal names.
6. My group is only named to leave for one of higher priority that's being placed or moved. It's
   never named if it could be spared, or if groups of a priority below mine could make the room.
7. If the groups that a proposal names leave, mine can be placed or moved. I'm told that there's no
   room only when displacing every lower priority wouldn't make any.
8. A proposal never loses more members than one group has, if that group's leaving alone would make
   the room and its priority is no higher than the proposal's highest.
9. A location has exactly the places that I gave it, whatever is added, placed or released later.
10. Closed places aren't room, even once they're released, so they count in no branch's fit or
    snugness. A group that gets placed or moved ends with no member on one. A place is *closed*
    while its location, or any location around it, is closed, even if the place was added later.
11. Closing or reopening never takes a place from a group.
12. Following README.md for a dead host runs to the end, and never stops a running group while one
    that's down still holds places. A group is *down* if it has a place on a dead host.

## Other rules
- A group needs at least one member, and a name that no placed group has.
- The names of groups, locations and levels are compared exactly.
- Naming an unknown location fails even if the group wouldn't have fitted, but a request's other
  faults are reported first.
- Within its branch, a group takes the location's own places first, and then as few parts as
  possible: it fills the roomiest, and puts the rest in the snuggest part that holds them. Of two
  parts with equal room, the one that was added first is chosen. A wish has no say in this. The
  group's places are listed in the order that they were taken.
- In a move, the members that can't stay give up their old places. They get the places that a new
  group of that many would in the chosen branch, lowest numbers first, and take them in list order.
- A proposal is chosen in five steps. *Sparing order* is higher priority, then larger, then older.
  1. Consider every branch on the spread's level, or on a narrower one, that would hold the request
     if all lower priorities left. For a request that may go anywhere, the whole tree is one.
  2. Each such branch has a list. Take the lower-priority groups with a place in it, in sparing
     order. Each stays if the request would still fit in that same branch. The rest are the list.
  3. If one group's leaving alone would make the room in that branch, its priority is no higher than
     the list's highest, and it has fewer members than the list has in all, then that group alone is
     the branch's list. Of several such groups, take the smallest, then the newest.
  4. Choose the list whose highest priority is lowest. Then the one that loses the fewest members,
     counting those outside the branch. Then the one whose branch is on the narrowest level. Then
     the one with the fewest groups. Then the one whose branch was added first.
  5. Go through the chosen list once more in sparing order. Each group stays if the request would
     still fit somewhere within its spread. The rest are the proposal, in sparing order.
- Lists are compared before step 5 shortens one, so a narrower list wins a tie even if step 5 would
  have shortened the wider one.
- A leaving group makes room only by its open places, though all its members count as lost.
- Closing a path again only returns its list of groups, up to date. Reopening a path that isn't
  itself closed does nothing.
