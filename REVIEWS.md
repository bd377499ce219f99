# Reviews

## 2027-01-07, at 6a649b4
**No bug found.**

### What I tried
- 4,000 random histories (1.2 million calls, with 74,000 proposals and 45,000 placed wishes), through
  a program that adds the package, against a new model written from NOTES.md. Every answer matched.
  The trees had 0 to 5 levels, short paths, empty and look-alike names, many ties, the lowest and
  highest priorities, closings, moves, bad calls, and restarts by `restore`.
- 2^56 places, the largest and smallest sizes, 400,000 hosts on one level, 3,000 levels, groups with
  a member on each of 20,000 hosts, and 300,000 places restored backwards. None panicked or stalled.
- README.md's three examples, the demo, and a caller from before `near` that passes `Tree.place` as
  a function. All work.

### For the owner to decide
README.md or NOTES.md allows or mentions each of these, but a user could be hurt by them.

1. **A wish loses to a narrower branch anywhere in the tree,** which is the open question in
   NOTES.md. It goes further than the example there, since it can send away a group that the named
   location could hold by itself. The levels are building, floor and room. hq/f1 has 50 desks that
   are in no room, and annex/f9/store has 1. One person, anywhere, near hq/f1, gets
   annex/f9/store#0. The ticket's search gives hq/f1#0, and SPEC.md's rule about levels gives the
   store. The two disagreed on 1,150 of the 45,000 random wishes, and only for this reason.
2. **A proposal can stop far more work than it has to.** README.md's case is real: a full host has a
   group of 100, and one member of each of 101 groups of 99. A request for 101 there names the 101
   groups, with 9,999 members, where two groups with 199 would do.
3. **A move can take a group far from its data, or restart one that was fine.** z1/r1/a has 2 places,
   z1/r1/b has 3, and z2/r2/c has 2. A pair placed near a moves to c, in the other zone, when a
   closes, as the ticket asks. And a group of 4 on two open hosts of one rack is moved whole, by a
   move within a rack, once any host has room for 4.
4. **A wish doesn't always take "about as long" on 20,000 hosts,** though the worst that I found was
   0.15 ms. Each row is a request for 4 within a host. With random jobs coming and going in five
   zones, wishes were faster than none.

   | Tree | The wish | Without it | With it |
   |-|-|-|-|
   | Five zones of hosts with 8 places, and one group of 4 placed | the last zone | about 1 µs | 8 µs |
   | 40 hosts of 4 in one zone, and then 19,960 of 8 in another | the large zone | about 1 µs | 38 µs |
   | Six levels, with one host of 5 in one region and 19,999 of 3 in another | a host of 3 | 18 µs | 153 µs |
5. **A large outage is slow to handle one call at a time.** On 20,000 full hosts with 40,000 groups,
   closing 4,000 hosts one by one took 8 s, and so did 1,000 moves that had no room. After a restart,
   close locations before restoring groups, since `close` reads every group.
6. **Nothing limits a request's size but the room.** Each member takes memory, as README.md says, so
   a huge size in a huge location would use it all. I didn't run that one.

## 2027-01-07, a second look, at ad43d86
**No bug found.** The code is the same as above, so I looked where that review didn't.

### What I tried
- 1,000 random histories (300,000 calls) in a program that adds the package, built as native code,
  JavaScript and WebAssembly. All three gave the same answers, with priorities and rooms past 2^53,
  and names that differ only in their Unicode form.
- Saving `groups()` as JSON and restoring it, restoring onto a host that has shrunk, and changing a
  copy of a tree. All were right.
- The package from before `near`, against today's, on 20,000 hosts. Requests that name no location,
  proposals, closing and moving are no slower, within the noise.
- 300,000 restored places whose numbers are up to 2^37 apart, 200,000 groups in a location that
  2 million members had just left, and 50,000 names of 4 KB. Each took about half a second in all.
- Following proposals through an outage, hosts with many places, and trees with no racks. See below.

### For the owner to decide
These go on from the six above. Every answer here follows the rules in NOTES.md.

7. **Acting on proposals in README.md's loop for a failed host can end it halfway.** r1/a has 3
   places and r1/b has 2. `high`, at 9, has a#0. `mid`, at 5, has a#1, b#0 and b#1. `low`, at 1, has
   a#2. Closing r1/a returns all three, and moving `high` names `mid`. Release it and move again, as
   README.md says, and the loop's next `move` fails with "no group called mid is placed". `low` is
   left on the failed host, though b#1 is free. The caller has to skip the groups that it has
   released, and README.md doesn't say so.
8. **A proposal can stop a healthy group to spare one that's already broken.** r1/a has 4 places and
   r1/b has 2. `high`, at 9, has a#0. At 1, `broken` has a#1, a#2 and b#0, and `healthy` has b#1.
   Close r1/a. Moving `high` names `healthy`, since members on closed places count as lost too. Then
   `broken` has no room to move, so both are down, where releasing `broken` alone would have done.
9. **"Tens of milliseconds" holds only for small hosts.** NOTES.md promises it for 20,000 hosts with
   40,000 groups, but the time grows with the members. These are for a full tree of zones, racks and
   hosts, and a spread of `:anywhere`.

   | Places on a host | Members of a group | A proposal | A move that doesn't fit |
   |-|-|-|-|
   | 8 | 4 | 25 ms | 30 ms |
   | 128 | 64 | 110 to 150 ms | 210 to 260 ms |
   | 256 | 128 | 200 ms | 410 ms |
10. **With no racks, groups that need several hosts are placed about 11 times slower.** Filling
    100,000 hosts of 8 places with groups of 16 took 84 s with "host" as the only level, and 7.5 s
    with zones and racks. That's 1.7 ms a request, where README.md gives 0.15 ms for that many
    hosts. On 20,000 hosts with no racks, it's 0.2 to 0.5 ms.
11. **The snuggest branch can be the most scattered.** r1 has 16 hosts with 1 place each, and r2 has
    one of 8 and one of 9. A request for 16 gets r1's 16 hosts, and not r2's two. SPEC.md asks for
    that.

On 6 above: one request for 5 million members, three levels down, took 1 GB and 1.1 s. That's about
200 bytes a member, with its path.
