# Notes

## Open questions about the spec
- **Is a tighter branch worth displacing for?** Taken as no. A group that fits within its spread in
  the free places displaces nobody, and a proposal asks only for enough to fit within that spread,
  since anyone more "could be spared". The group then goes in the tightest branch that is free.
- **Does "none that could be spared" mean the fewest possible?** Taken as no: it means that if any
  one of the named groups stayed, the new group would fit nowhere within its spread. Another
  proposal, with other groups, may be smaller. Finding the smallest is a knapsack problem.
- **Does a proposal displace anyone?** Taken as no. It changes and reserves nothing, since only the
  caller can make a group leave.

## Rules that must always hold
1. My group gets a place for every member, or nothing changes.
2. No place is given twice.
3. My group is never spread wider than I allow, nor over a wider level when one narrower branch
   could hold it.
4. Of the branches on that level that could hold my group, it gets the snuggest.
5. My group is only named to leave for one of higher priority, and never if it could be spared.
6. If the groups that a proposal names leave, mine fits. I'm told that there's no room only when
   displacing every lower priority wouldn't make any.
