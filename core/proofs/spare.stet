part of spare

proof fn roomy_makes_room(space: Space, trial: Trial, leaving: [Tenant]) {
  require trial.size > 0, trial.shows(space, leaving)
  claim (trial.roomy > 0) == makes_room(space, leaving, trial.size, trial.depth)
}

// Some of the tenants free no more than all of them would.
pub proof fn some_free_no_more(space: Space, few: [Tenant], all: [Tenant], branch: Size) {
  require few.all_distinct(tenant => tenant.name), every tenant in few { all.has(tenant) }
  decreases few.size
  claim room_without(space, few, branch) <= room_without(space, all, branch)

  if few.last() is some(last) and all.find(last) is some(at) {
    some_free_no_more(space, few[..few.size - 1], all.without(at), branch)
  }
}
