// Runs random histories on a Tree and on the model together.

import placement { Tree }
import random
import ./harness { Both }
import ./model { levels }

// There are few names and priorities, so that steps often meet in one.
type Name = a | b
type Priority = Int where 0 <= it <= 3
type Depth = Int where 0 <= it <= 3
type Capacity = Int where 0 <= it <= 5
type Members = Int where 1 <= it <= 9

type Step =
  | add([Name; 3], Depth, Capacity)
  | place(Members, Priority, Depth, Bool)
  | place_near(u8, Members, Priority, Depth, Bool)
  | release(u8)
  | restore(List<u8>, Priority)
  | close(u8)
  | reopen(u8)
  | move(u8, Depth, Bool)

test "any steps keep the rules" (hosts: [Capacity; 8], steps: List<Step>) {
  var both = Both { tree: Tree.new(levels) }
  for at, places in hosts {
    both.add([at / 4, at / 2 % 2, at % 2].map(bit => copy Name.all[bit].name), places)
  }

  for step in steps {
    match step {
      :add(names, depth, places) => both.add(names[..depth].map(name => copy name.name), places)
      :place(size, priority, depth, follows) => both.place(size, priority, depth, follows)
      :place_near(pick, size, priority, depth, follows) => {
        near = both.model.paths[pick % both.model.paths.size]
        both.place(size, priority, depth, follows, near)
      }
      :release(pick) => {
        groups = both.model.groups
        if not groups.is_empty() { both.release(groups[pick % groups.size].name) }
      }
      :restore(picks, priority) => both.restore(picks, priority)
      :close(pick) => both.close(both.model.paths[pick % both.model.paths.size])
      :reopen(pick) => both.reopen(both.model.paths[pick % both.model.paths.size])
      :move(pick, depth, follows) => {
        groups = both.model.groups
        if not groups.is_empty() { both.move(pick % groups.size, depth, follows) }
      }
    }

    both.check_state()
  }
}

type Action = release | restore | close | reopen | move | place | place_near

// How a long history is drawn.
data History {
  steps: Int,
  weights: List<(Action, Int)>,  // How likely each action is, compared with the others.
  largest_group: Int,
  // If the tree grows, it gets a location on each of this many first steps, and on every 50th.
  growing_steps: Int? = none,
  left_closed: Int = 0,  // Nothing is reopened unless more locations than this are closed.
}

fn run(edit both: Both, edit rng: random.Rng, history: History) {
  actions = history.weights.flat_map(((action, weight)) => List.filled(weight, action))
  for step in 0..history.steps {
    if history.growing_steps is some(first_steps) and (step < first_steps or step % 50 == 0) {
      depth = if rng.below(8) == 0 { rng.below(3) } else { 3 }
      add_random_location(edit both, edit rng, depth)
    }

    model = both.model
    action = rng.choice(actions) else never
    match action {
      :release => if rng.choice(model.groups) is some(group) { both.release(group.name) }
      :restore => both.restore(List.filled_by(2, _ => u8(rng.below(256))), rng.below(6))
      :close => both.close(rng.choice(model.paths) else never)
      :reopen => if model.closed.size > history.left_closed {
        both.reopen(rng.choice(model.closed) else never)
      }
      :move => if not model.groups.is_empty() {
        both.move(rng.below(model.groups.size), rng.below(4), rng.below(2) == 0)
      }
      :place | :place_near => {
        near = if action is :place_near { rng.choice(model.paths) else never } else { List<Text>() }
        size = 1 + rng.below(1 + rng.below(history.largest_group))
        both.place(size, rng.below(6), rng.below(4), rng.below(2) == 0, near)
      }
    }

    both.check_state()
  }
}

fn add_random_location(edit both: Both, edit rng: random.Rng, depth: Int) {
  both.add(List.filled_by(depth, level => "{rng.below(2 + level)}"), 1 + rng.below(6))
}

test "a tree that stays crowded for a long time keeps the rules" {
  var rng = random.new(each(0..10)), both = Both { tree: Tree.new(levels) }
  for _ in 0..16 {
    depth = if rng.below(8) == 0 { 2 } else { 3 }
    add_random_location(edit both, edit rng, depth)
  }

  run(edit both, edit rng, History {
    steps: 300,
    weights: [(:release, 3), (:restore, 1), (:place, 6)],
    largest_group: 14,
  })

  expect both.proposals >= 20
}

test "a crowded tree whose locations close and whose groups move keeps the rules" {
  var rng = random.new(each(0..10)), both = Both { tree: Tree.new(levels) }
  run(edit both, edit rng, History {
    steps: 600,
    weights: [(:release, 2), (:restore, 1), (:close, 1), (:reopen, 2), (:move, 6), (:place, 6)],
    largest_group: 10,
    growing_steps: 12,
    left_closed: 1,
  })

  expect both.proposals >= 10 and both.moves >= 10 and both.move_proposals >= 3
}

test "a busy tree whose groups wish to be near its locations keeps the rules" {
  var rng = random.new(each(0..10)), both = Both { tree: Tree.new(levels) }
  run(edit both, edit rng, History {
    steps: 400,
    weights: [(:release, 5), (:close, 1), (:reopen, 2), (:move, 1), (:place_near, 9)],
    largest_group: 16,
    growing_steps: 20,
  })

  expect both.swayed >= 20 and both.proposals >= 5
}

// Costs only tie, and sparing only reaches another branch, where many groups share a priority and
// are scattered. The histories above seldom get there.
test "a tree that's full of scattered groups gets the model's proposals" {
  var rng = random.new(each(0..40)), both = Both { tree: Tree.new(levels) }
  for host in 0..6 {
    both.add(["{host % 2}", "{host % 4}", "{host}"], 4 + rng.below(4))
  }

  scatter = rng.below(4)
  while both.model.free().size > 0 {
    var free = both.model.free()
    for _ in 0..scatter {
      free.swap(rng.below(min(4, free.size)), rng.below(free.size))
    }

    picks =
      free.first_items(1 + rng.below(4)).map(place => u8(both.model.places.find(place) else never))
    both.restore(picks, priority: Int(rng.below(5) == 0))
  }

  // A release changes the order in which the tree stores the others.
  both.release(both.model.groups[0].name)
  if each(false, true) { both.close(["1", "1", "5"]) }
  for depth in 0..=levels.size {
    for size in 5..=9 { both.place(size, 2, depth, follows_proposal: false) }
  }

  for size in 1..=4 { both.place(size, 2, levels.size, follows_proposal: false) }
  expect both.proposals >= 10
}

// Two racks share 24 hosts of mixed sizes, so a group is divided among many parts below the root.
test "a branch with many parts is divided as the model divides it" {
  var rng = random.new(each(0..10)), both = Both { tree: Tree.new(levels) }
  for host in 0..24 { both.add(["zone", "{rng.below(2)}", "{host}"], rng.below(9)) }

  for _ in 0..30 {
    both.place(1 + rng.below(24), 0, 0, follows_proposal: false)
    groups = both.model.groups
    if rng.below(3) > 0 and rng.choice(groups) is some(group) { both.release(group.name) }
  }

  both.check_state()
}

// Here many parts have equal room, and there are more parts than members, or fewer.
test "a tree with one level is divided as the model divides it" {
  var rng = random.new(each(0..10)), both = Both { tree: Tree.new(levels) }
  largest = 2 + rng.below(7)
  for host in 0..each(30, 70) { both.add(["{host}"], rng.below(largest + 1)) }

  // The tree's own places go first, so what's left of a group may fit in one part.
  both.add([], rng.below(4))
  for _ in 0..25 {
    both.place(1 + rng.below(1 + rng.below(50)), 0, 0, follows_proposal: false)
    groups = both.model.groups
    if groups.is_empty() { continue }

    at = rng.below(groups.size)
    host = groups[at].places[0].location
    both.close(host)
    both.move(at, 0, follows_proposal: false)
    both.reopen(host)
    if rng.below(3) > 0 { both.release(groups[at].name) }
  }

  both.check_state()
  expect both.moves >= 5
}
