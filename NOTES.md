# Notes

## Open questions about the spec
None.

## Rules that must always hold
1. My group gets a place for every member, or nothing changes.
2. No place is given twice.
3. My group is never spread wider than I allow, nor over a wider level when one narrower branch
   could hold it, even to be near a location that I name.
4. Of the branches on that level that could hold my new group, it gets the nearest to the location
   that I name, and of equally near ones the snuggest. If I name none, all are equally near.
5. My group is only named to leave for one of higher priority, and never if it could be spared.
6. If the groups that a proposal names leave, mine fits. I'm told that there's no room only when
   displacing every lower priority wouldn't make any.
7. My group is never named to leave if groups of a priority below mine could make the room.
8. A location has exactly the places that I gave it, whatever is added, placed or released later.
9. A proposal never loses more members than one group has, if that group's leaving alone would make
   the room and its priority is no higher than the proposal's highest.
10. Placing and moving never give anyone a closed place. A place is *closed* while its location, or
    any location around it, is closed, even if the place was added later.
11. Closing or reopening never takes a place from a group.
12. A move leaves my whole group on open places, or it changes nothing. It touches no other group.
    Rules 2 and 3 hold for it, with the group's own open places counted as room.
13. Every rule about proposals holds with closed locations, and for moves.
14. Naming a known location never changes whether my group is placed, or which groups a proposal
    names.
15. A request that names no location gets the snuggest branch in the whole tree, on rule 3's level.
    Naming the empty path is the same as naming none.
16. Following README.md for a dead host runs to the end, and never stops a running group while one
    that's down still holds places. A group is *down* if it has a place on a dead host.

## Other rules
- The *nearest* branches are found by starting at the location that I name, and going out to the
  first location that is, or has inside it, a branch on rule 3's level with room for all members.
  All such branches there are equally near. The location that I name may be closed or full.
- Nearness only chooses the branch. It has no say in how the group is divided there, and the tree
  doesn't remember it for a move.
- Naming an unknown location fails, even if the group wouldn't have fitted. A request's other faults
  are reported first.
- On 20,000 hosts in zones and racks, naming a location adds less than a millisecond to a request.
  That may be many times what the request takes without it, and it grows with the number of levels.
- Of two equally near and snug branches, the one that was added first is chosen.
- Within its branch, a group takes the location's own places first, and then as few parts as
  possible: it fills the roomiest, and puts the rest in the snuggest part that holds them. Of
  two parts with equal room, the one that was added first is chosen. Its places are listed in the
  order that they were taken.
- Filling hosts that are in no racks takes at most about four times as long as with zones and racks.
  A group that needs tens of thousands of hosts doesn't search them all again for each.
- In a location, the lowest free numbers are given first.
- A proposal is chosen in five steps. *Sparing order* is higher priority, then larger, then older.
  1. Consider every branch on the spread's level, or on a narrower one, that would hold the request
     if all lower priorities left. For a request that may go anywhere, the whole tree is one.
  2. Each such branch has a list. Take the lower-priority groups with a place in it, in sparing
     order. Each stays if the request would still fit in that same branch. The rest are the list.
  3. If one group's leaving alone would make the room in that branch, its priority is no higher than
     the list's highest, and it has fewer members than the list has in all, then that group alone is
     the branch's list. Of several such groups, take the smallest, then the newest.
  4. Choose the list whose highest priority is lowest. Then the one that loses the fewest members,
     counting those outside the branch. Then the one whose branch is on the narrowest level. Then
     the one with the fewest groups. Then the one whose branch was added first.
  5. Go through the chosen list once more in sparing order. Each group stays if the request would
     still fit somewhere within its spread. The rest are the proposal, in sparing order.
- "None that could be spared" means that if any one of the named groups stayed, the request would
  fit nowhere within its spread. It doesn't mean the fewest members possible, and there's no search
  beyond step 3.
- Closeness only breaks ties. A request that fits in the free places within its spread displaces
  nobody, and a narrower branch is never worth one more member or a higher priority. That's judged
  in step 4, so a narrower list wins a tie even if step 5 would have shortened the wider one.
- A proposal changes and reserves nothing.
- A proposal may take longer in step with the number of members in the tree, and of levels within
  its spread, but not with branches times groups. On 20,000 full hosts of 8 places, with 40,000
  groups, it takes tens of milliseconds. On hosts of 128 places, it can take hundreds.
- A displaced group leaves whole, with its members in other branches, and isn't placed elsewhere.
- Closed places aren't room. They count in no branch's room, fit or snugness, even once released.
  So a leaving group makes room only by its open places, though all its members count as lost.
- Closing returns all groups with a place in that branch, in sparing order. Closing it again only
  returns that list, up to date.
- Reopening undoes the closing of just that path, and does nothing if it wasn't itself closed.
- The closed locations are listed in the order that they came into the tree. Only those that are
  themselves closed are listed.
- A move goes in five steps.
  1. A branch within the spread can hold the group if its room, plus the group's own open places in
     it, is enough for all members. Take the narrowest level that has such a branch.
  2. On that level, choose the branch where the group has the most open places already, then the one
     with the least room, then the one added first.
  3. Members on open places in that branch stay where they are. The others get places in it, divided
     as for a new group of that many that was given that branch, and give up their old places.
  4. Each member keeps its position in the group's list, and those that move take the new places in
     list order. The group keeps its priority and its age.
  5. If no branch can hold it, the answer is the one that I'd get by releasing the group and
     requesting it again, with its size and priority and this spread. But nothing changes.
- On 20,000 hosts of 8 places, with 40,000 groups, closing, reopening, listing the closed locations
  and moving each take tens of milliseconds at most. Closing, and a move that doesn't fit, grow with
  the number of members in the tree. On hosts of 128 places, such a move can take hundreds.
- After a restart, close locations before restoring groups. Either order gives the same tree, but
  each `close` reads every group that's there.
- Restoring may use closed places that no group has, since that group is already running there.
- A restored group counts as new, so restore groups in the order that `groups()` gave them.
- A location gets its places once. Adding it again fails, unless it had none.
- A group needs at least one member, and a name that no placed group has. Names are compared exactly.
- A tree has at most 2^56 places, which is the most that a size can count.
