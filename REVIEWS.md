# Reviews

## 2027-01-07, at 6a649b4
**No bug found.**

### What I tried
- 4,000 random histories (1.2 million calls, with 74,000 proposals and 45,000 placed wishes), through
  a program that adds the package, against a new model written from NOTES.md. Every answer matched.
  The trees had 0 to 5 levels, short paths, empty and look-alike names, many ties, the lowest and
  highest priorities, closings, moves, bad calls, and restarts by `restore`.
- 2^56 places, the largest and smallest sizes, 400,000 hosts on one level, 3,000 levels, groups with
  a member on each of 20,000 hosts, and 300,000 places restored backwards. None panicked or stalled.
- README.md's three examples, the demo, and a caller from before `near` that passes `Tree.place` as
  a function. All work.

### For the owner to decide
README.md or NOTES.md allows or mentions each of these, but a user could be hurt by them.

1. **A wish loses to a narrower branch anywhere in the tree,** which is the open question in
   NOTES.md. It goes further than the example there, since it can send away a group that the named
   location could hold by itself. The levels are building, floor and room. hq/f1 has 50 desks that
   are in no room, and annex/f9/store has 1. One person, anywhere, near hq/f1, gets
   annex/f9/store#0. The ticket's search gives hq/f1#0, and SPEC.md's rule about levels gives the
   store. The two disagreed on 1,150 of the 45,000 random wishes, and only for this reason.
2. **A proposal can stop far more work than it has to.** README.md's case is real: a full host has a
   group of 100, and one member of each of 101 groups of 99. A request for 101 there names the 101
   groups, with 9,999 members, where two groups with 199 would do.
3. **A move can take a group far from its data, or restart one that was fine.** z1/r1/a has 2 places,
   z1/r1/b has 3, and z2/r2/c has 2. A pair placed near a moves to c, in the other zone, when a
   closes, as the ticket asks. And a group of 4 on two open hosts of one rack is moved whole, by a
   move within a rack, once any host has room for 4.
4. **A wish doesn't always take "about as long" on 20,000 hosts,** though the worst that I found was
   0.15 ms. Each row is a request for 4 within a host. With random jobs coming and going in five
   zones, wishes were faster than none.

   | Tree | The wish | Without it | With it |
   |-|-|-|-|
   | Five zones of hosts with 8 places, and one group of 4 placed | the last zone | about 1 µs | 8 µs |
   | 40 hosts of 4 in one zone, and then 19,960 of 8 in another | the large zone | about 1 µs | 38 µs |
   | Six levels, with one host of 5 in one region and 19,999 of 3 in another | a host of 3 | 18 µs | 153 µs |
5. **A large outage is slow to handle one call at a time.** On 20,000 full hosts with 40,000 groups,
   closing 4,000 hosts one by one took 8 s, and so did 1,000 moves that had no room. After a restart,
   close locations before restoring groups, since `close` reads every group.
6. **Nothing limits a request's size but the room.** Each member takes memory, as README.md says, so
   a huge size in a huge location would use it all. I didn't run that one.
