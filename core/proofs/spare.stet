part of spare

// A suspect only has to leave if all the later ones aren't enough, and those include every lower
// priority.
proof fn priority_is_needed(
  space: Space,
  trial: Trial,
  leaving: [Tenant],
  suspects: [Tenant],
  at: Size,
) {
  require at < suspects.size, trial.shows(space, leaving + suspects[at + 1..])
  require every room in trial.room { room < trial.size }
  claim if in_sparing_order(suspects) {
    needs_priority(space, suspects, suspects[at].priority, trial.size, trial.depth)
  }

  if in_sparing_order(suspects) {
    prove every branch in 0..space.room.size {
      if space.layout.depth(branch) == trial.depth {
        room_below(space, suspects, suspects[at].priority, branch) < trial.size
      }
    } by {
      prove room_without(space, suspects[at + 1..], branch)
        <= room_without(space, leaving + suspects[at + 1..], branch)
    }
  }
}

proof fn roomy_makes_room(space: Space, trial: Trial, leaving: [Tenant]) {
  require trial.size > 0, trial.shows(space, leaving)
  claim (trial.roomy > 0) == makes_room(space, leaving, trial.size, trial.depth)
}

// Some of the tenants free no more than all of them would.
pub proof fn some_free_no_more(space: Space, few: [Tenant], all: [Tenant], branch: Size) {
  require few.all_distinct(tenant => tenant.name), every tenant in few { all.has(tenant) }
  decreases few.size
  claim room_without(space, few, branch) <= room_without(space, all, branch)

  if few.last() is some(last) and all.find(last) is some(at) {
    some_free_no_more(space, few[..few.size - 1], all.without(at), branch)
  }
}
