// Lists, for each branch on a level, the tenants whose leaving would give it room.

import ./layout { Layout }
import ./roster { Tenant }
import ./space { Space, stake_in }
import ./spare { Trial, live_in }

// How many open places a tenant has in one branch. `tenant` is a position in the lesser tenants.
pub data Stake { tenant: Size, places: Size }

pub spec fn places_of(stakes: [Stake]) -> Int { stakes.sum(stake => stake.places) }

// How many of these stakes' places belong to tenants of this priority or a higher one.
pub spec fn places_from(lesser: [Tenant], stakes: [Stake], priority: Int) -> Int {
  stakes.sum(stake => {
    if lesser.get(stake.tenant) is some(tenant) and tenant.priority >= priority {
      stake.places
    } else {
      0
    }
  })
}

// The stake that all the tenants of this priority or a higher one have in a branch.
pub spec fn stake_from(layout: Layout, tenants: [Tenant], priority: Int, branch: Size) -> Int {
  tenants.sum(tenant => if tenant.priority >= priority {
    stake_in(layout, tenant.spots, branch)
  } else {
    0
  })
}

pub spec fn tenants_of(lesser: [Tenant], stakes: [Stake]) -> [Tenant] {
  require every stake in stakes { stake.tenant < lesser.size }

  stakes.map(stake => lesser[stake.tenant])
}

// There's one stake for each tenant that has open places in the branch, and it counts them all.
pub spec fn are_stakes_in(
  layout: Layout,
  tenants: [Tenant],
  stakes: [Stake],
  branch: Size,
) -> Bool {
  stakes.all_distinct(stake => stake.tenant)
    and (every stake in stakes {
      stake.tenant < tenants.size
        and stake.places == stake_in(layout, tenants[stake.tenant].spots, branch)
    })
    and every at, tenant in tenants {
      stake_in(layout, tenant.spots, branch) == 0 or any stake in stakes { stake.tenant == at }
    }
}

// The same, partway through the tenant at `at`, of which `places` have been counted.
spec fn are_stakes_so_far(
  layout: Layout,
  tenants: [Tenant],
  stakes: [Stake],
  branch: Size,
  at: Size,
  places: Int,
) -> Bool {
  at <= tenants.size
    and if places == 0 {
      are_stakes_in(layout, tenants[..at], stakes, branch)
    } else {
      stakes.last() is some(last)
        and last.tenant == at
        and last.places == places
        and are_stakes_in(layout, tenants[..at], stakes[..stakes.size - 1], branch)
    }
}

// Returns a list for each branch, by its id, with a stake for each lesser tenant that has open
// places there. The list is empty unless the branch is on the trial's level, and would have enough
// room if all of those tenants left.
pub fn stakes_by_branch(space: Space, lesser: [Tenant], trial: Trial) -> List<List<Stake>> {
  proved require trial.shows(space, lesser) and trial.size > 0 and live_in(space, lesser)
  claim result.size == trial.room.size
  claim every list in result {
    every stake in list { stake.tenant < lesser.size }
  }

  claim every branch, room in trial.room {
    room < trial.size or every priority: Int {
      places_from(lesser, result[branch], priority)
        == stake_from(space.layout, lesser, priority, branch)
    }
  }

  claim every branch, room in trial.room {
    room < trial.size or are_stakes_in(space.layout, lesser, result[branch], branch)
  }

  var stakes = List.filled(trial.room.size, List<Stake>())
  for at, tenant in lesser {
    invariant stakes.size == trial.room.size
    invariant every list in stakes {
      every stake in list { stake.tenant < lesser.size }
    }

    invariant every branch, room in trial.room {
      room < trial.size or every priority: Int {
        places_from(lesser, stakes[branch], priority)
          == stake_from(space.layout, lesser[..at], priority, branch)
      }
    }

    invariant every branch, room in trial.room {
      room < trial.size or are_stakes_in(space.layout, lesser[..at], stakes[branch], branch)
    }

    for done, spot in tenant.spots {
      invariant stakes.size == trial.room.size
      invariant every list in stakes {
        every stake in list { stake.tenant < lesser.size }
      }

      invariant every branch, room in trial.room {
        room < trial.size or every priority: Int {
          places_from(lesser, stakes[branch], priority)
            == stake_from(space.layout, lesser[..at], priority, branch)
              + if tenant.priority >= priority {
                stake_in(space.layout, tenant.spots[..done], branch)
              } else {
                0
              }
        }
      }

      invariant every branch, room in trial.room {
        room < trial.size
          or are_stakes_so_far(
            space.layout,
            lesser,
            stakes[branch],
            branch,
            at,
            stake_in(space.layout, tenant.spots[..done], branch),
          )
      }

      branch = space.layout.open_branch_at(spot.location, trial.depth) else continue
      if trial.room[branch] < trial.size { continue }

      if edit stakes[branch].last() is some(stake) and stake.tenant == at {
        stake.places += 1
      } else {
        stakes[branch].push(Stake { tenant: at, places: 1 })
      }
    }
  }

  stakes
}
