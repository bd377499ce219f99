part of displace

// What's known of the tenants below `limit` holds of the whole roster, for any lower priority.
proof fn lesser_make_no_room(roster: Roster, limit: Int, priority: Int, size: Int, depth: Size) {
  require priority <= limit
  require needs_priority(roster.space, lesser_tenants(roster, limit), priority, size, depth)
  claim not makes_room(roster.space, lesser_tenants(roster, priority), size, depth)
}

// Clearing `cheapest` takes nothing above the priority `top`, and clearing any branch takes at
// least that. So tenants below some priority can either clear `cheapest` or clear none.
proof fn lowest_top(space: Space, lesser: [Tenant], trial: Trial, cheapest: Size, top: Int) {
  require trial.shows(space, lesser),
    trial.size > 0,
    not makes_room(space, [], trial.size, trial.depth)
  require cheapest < trial.room.size, trial.room[cheapest] >= trial.size
  require every priority: Int {
    priority <= top
      or share_from(space.layout, lesser, priority, cheapest) <= trial.room[cheapest] - trial.size
  }

  require every branch, room in trial.room {
    room < trial.size or every priority: Int {
      priority == Int.min_value()
        or priority > top
        or share_from(space.layout, lesser, priority, branch) > room - trial.size
    }
  }

  claim every priority: Int {
    room_below(space, lesser, priority, cheapest) >= trial.size
      or needs_priority(space, lesser, priority, trial.size, trial.depth)
  } by {
    below_or_from(space, lesser, priority, cheapest)
    prove every branch in 0..space.room.size {
      priority > top
        or space.layout.depth(branch) != trial.depth
        or room_below(space, lesser, priority, branch) < trial.size
    } by {
      below_or_from(space, lesser, priority, branch)
    }
  }
}

// Each tenant is either below a priority or not.
proof fn below_or_from(space: Space, tenants: [Tenant], priority: Int, branch: Size) {
  claim room_below(space, tenants, priority, branch)
      + share_from(space.layout, tenants, priority, branch)
    == room_without(space, tenants, branch)
  claim share_from(space.layout, tenants, priority, branch) >= 0
  claim if priority == Int.min_value() {
    room_below(space, tenants, priority, branch) == room_without(space, [], branch)
  }
}
