// Runs random histories on a Tree and on the model together.

import placement { Tree }
import random
import ./harness { Both }
import ./model { levels }

// There are few names and priorities, so that steps often meet in one.
type Name = a | b
type Priority = Int where 0 <= it <= 3
type Depth = Int where 0 <= it <= 3
type Capacity = Int where 0 <= it <= 5
type Members = Int where 1 <= it <= 9

type Step =
  | add([Name; 3], Depth, Capacity)
  | place(Members, Priority, Depth, Bool)
  | place_near(u8, Members, Priority, Depth, Bool)
  | release(u8)
  | restore(List<u8>, Priority)
  | close(u8)
  | reopen(u8)
  | move(u8, Depth, Bool)

test "any steps keep the rules" (hosts: [Capacity; 8], steps: List<Step>) {
  var both = Both { tree: Tree.new(levels) }
  for at, places in hosts {
    both.add([at / 4, at / 2 % 2, at % 2].map(bit => copy Name.all[bit].name), places)
  }

  for step in steps {
    match step {
      :add(names, depth, places) => both.add(names[..depth].map(name => copy name.name), places)
      :place(size, priority, depth, follows) => both.place(size, priority, depth, follows)
      :place_near(pick, size, priority, depth, follows) => {
        near = both.model.paths[pick % both.model.paths.size]
        both.place(size, priority, depth, follows, near)
      }
      :release(pick) => {
        groups = both.model.groups
        if not groups.is_empty() { both.release(groups[pick % groups.size].name) }
      }
      :restore(picks, priority) => both.restore(picks, priority)
      :close(pick) => both.close(both.model.paths[pick % both.model.paths.size])
      :reopen(pick) => both.reopen(both.model.paths[pick % both.model.paths.size])
      :move(pick, depth, follows) => {
        groups = both.model.groups
        if not groups.is_empty() { both.move(pick % groups.size, depth, follows) }
      }
    }

    both.check_state()
  }
}

test "a tree that stays crowded for a long time keeps the rules" {
  var rng = random.new(each(0..10)), both = Both { tree: Tree.new(levels) }
  for _ in 0..16 {
    path = List.filled_by(if rng.below(8) == 0 { 2 } else { 3 }, depth => "{rng.below(2 + depth)}")
    both.add(path, 1 + rng.below(6))
  }

  for _ in 0..300 {
    groups = both.model.groups
    match rng.below(10) {
      0 | 1 | 2 => if rng.choice(groups) is some(group) { both.release(group.name) }
      3 => both.restore(List.filled_by(2, _ => u8(rng.below(256))), rng.below(6))
      else =>
        both.place(1 + rng.below(1 + rng.below(14)), rng.below(6), rng.below(4), rng.below(2) == 0)
    }

    both.check_state()
  }

  expect both.proposals >= 20
}

test "a crowded tree whose locations close and whose groups move keeps the rules" {
  var rng = random.new(each(0..10)), both = Both { tree: Tree.new(levels) }
  for step in 0..600 {
    if step < 12 or step % 50 == 0 {
      depth = if rng.below(8) == 0 { rng.below(3) } else { 3 }
      both.add(List.filled_by(depth, level => "{rng.below(2 + level)}"), 1 + rng.below(6))
    }

    model = both.model
    match rng.below(18) {
      0 | 1 => if rng.choice(model.groups) is some(group) { both.release(group.name) }
      2 => both.restore(List.filled_by(2, _ => u8(rng.below(256))), rng.below(6))
      3 => both.close(rng.choice(model.paths) else never)
      4 | 5 => if model.closed.size > 1 { both.reopen(rng.choice(model.closed) else never) }
      6..=11 => if not model.groups.is_empty() {
        both.move(rng.below(model.groups.size), rng.below(4), rng.below(2) == 0)
      }
      else =>
        both.place(1 + rng.below(1 + rng.below(10)), rng.below(6), rng.below(4), rng.below(2) == 0)
    }

    both.check_state()
  }

  expect both.proposals >= 10 and both.moves >= 10 and both.move_proposals >= 3
}

test "a busy tree whose groups wish to be near its locations keeps the rules" {
  var rng = random.new(each(0..10)), both = Both { tree: Tree.new(levels) }
  for step in 0..400 {
    if step < 20 or step % 50 == 0 {
      depth = if rng.below(8) == 0 { rng.below(3) } else { 3 }
      both.add(List.filled_by(depth, level => "{rng.below(2 + level)}"), 1 + rng.below(6))
    }

    model = both.model
    path = rng.choice(model.paths) else never
    match rng.below(18) {
      0..=4 => if rng.choice(model.groups) is some(group) { both.release(group.name) }
      5 => both.close(path)
      6 | 7 => if rng.choice(model.closed) is some(closed) { both.reopen(closed) }
      8 => if not model.groups.is_empty() {
        both.move(rng.below(model.groups.size), rng.below(4), rng.below(2) == 0)
      }
      else => {
        size = 1 + rng.below(1 + rng.below(16))
        both.place(size, rng.below(6), rng.below(4), rng.below(2) == 0, near: path)
      }
    }

    both.check_state()
  }

  expect both.swayed >= 20 and both.proposals >= 5
}

// Costs only tie, and sparing only reaches another branch, where many groups share a priority and
// are scattered. The histories above seldom get there.
test "a tree that's full of scattered groups gets the model's proposals" {
  var rng = random.new(each(0..40)), both = Both { tree: Tree.new(levels) }
  for host in 0..6 {
    both.add(["{host % 2}", "{host % 4}", "{host}"], 4 + rng.below(4))
  }

  scatter = rng.below(4)
  while both.model.free().size > 0 {
    var free = both.model.free()
    for _ in 0..scatter {
      free.swap(rng.below(min(4, free.size)), rng.below(free.size))
    }

    picks =
      free.first_items(1 + rng.below(4)).map(place => u8(both.model.places.find(place) else never))
    both.restore(picks, priority: Int(rng.below(5) == 0))
  }

  // A release changes the order in which the tree stores the others.
  both.release(both.model.groups[0].name)
  if each(false, true) { both.close(["1", "1", "5"]) }
  for depth in 0..=levels.size {
    for size in 5..=9 { both.place(size, 2, depth, follows_proposal: false) }
  }

  for size in 1..=4 { both.place(size, 2, levels.size, follows_proposal: false) }
  expect both.proposals >= 10
}

// The other trees have at most four parts in a branch.
test "a branch with many parts is divided as the model divides it" {
  var rng = random.new(each(0..10)), both = Both { tree: Tree.new(levels) }
  for host in 0..24 { both.add(["zone", "{rng.below(2)}", "{host}"], rng.below(9)) }

  for _ in 0..30 {
    both.place(1 + rng.below(24), 0, 0, follows_proposal: false)
    groups = both.model.groups
    if rng.below(3) > 0 and rng.choice(groups) is some(group) { both.release(group.name) }
  }

  both.check_state()
}

// Here many parts have equal room, and there are more parts than members, or fewer.
test "a tree with one level is divided as the model divides it" {
  var rng = random.new(each(0..10)), both = Both { tree: Tree.new(levels) }
  largest = 2 + rng.below(7)
  for host in 0..each(30, 70) { both.add(["{host}"], rng.below(largest + 1)) }

  // The tree's own places go first, so what's left of a group may fit in one part.
  both.add([], rng.below(4))
  for _ in 0..25 {
    both.place(1 + rng.below(1 + rng.below(50)), 0, 0, follows_proposal: false)
    groups = both.model.groups
    if groups.is_empty() { continue }

    at = rng.below(groups.size)
    host = groups[at].places[0].location
    both.close(host)
    both.move(at, 0, follows_proposal: false)
    both.reopen(host)
    if rng.below(3) > 0 { both.release(groups[at].name) }
  }

  both.check_state()
  expect both.moves >= 5
}
