// Which licenses a tablet may hold.
import json { Json }
import sql { Row }

pub type Owner = district | school | device
pub Owner is Json
pub Owner is Row

// All that one owner has bought of one app. A tablet that holds it takes up one of its seats.
// Only a school's license has a `school_id`.
pub data License is Json, Row { id: Int, app_id: Int, owner: Owner, school_id: Int? }

pub fn License.may_be_at(self, school_id: Int) -> Bool {
  @owner is not :school or @school_id == school_id
}

// How many seats of each license are unassigned.
pub type FreeSeats = Map<License, Size>

// A tablet that's being planned for.
pub data Holder { is_working: Bool, held: List<License> }

// What happens to one tablet's licenses in a classroom.
pub data Plan is Json {
  kept: List<License>,
  released: List<License>,
  assigned: List<License>,
  missing_app_ids: List<Int>,
}

pub spec fn is_foreign(license: License, school_id: Int) -> Bool {
  license.owner is :school and license.school_id != some(school_id)
}

spec fn seats_of(free: FreeSeats, license: License) -> Int { free.get(license) else 0 }

spec fn has_app(licenses: [License], app_id: Int) -> Bool {
  any license in licenses { license.app_id == app_id }
}

// True if a tablet at this school could be given one of the license's seats, for this app.
spec fn could_serve(license: License, app_id: Int, school_id: Int) -> Bool {
  license.app_id == app_id and license.owner is not :device and not is_foreign(license, school_id)
}

spec fn is_sold_out(free: FreeSeats, app_id: Int, school_id: Int) -> Bool {
  every license, seats in free { seats == 0 or not could_serve(license, app_id, school_id) }
}

// The same, of the school's own licenses alone.
spec fn is_sold_out_locally(free: FreeSeats, app_id: Int, school_id: Int) -> Bool {
  every license, seats in free {
    seats == 0 or license.owner is not :school or not could_serve(license, app_id, school_id)
  }
}

// How many of a license's seats these plans assign.
spec fn given(plans: [Plan], license: License) -> Int {
  plans.sum(plan => plan.assigned.count(each => each == license))
}

// Another school's licenses stay behind, and a tablet that isn't working keeps only its own.
pub spec fn must_release(license: License, is_working: Bool, school_id: Int) -> Bool {
  if is_working { is_foreign(license, school_id) } else { license.owner is not :device }
}

// How many of a license's seats are held by those of these tablets that aren't working.
spec fn freed(tablets: [Holder], license: License) -> Int {
  tablets.sum(tablet => if tablet.is_working {
    0
  } else {
    tablet.held.count(each => each == license)
  })
}

// What a plan has to say of a tablet, however many seats are free.
spec fn suits(plan: Plan, tablet: Holder, school_id: Int, app_ids: [Int]) -> Bool {
  // It gives up what it must, and keeps all the rest.
  plan.released
      == tablet.held.filter(license => must_release(license, tablet.is_working, school_id))
    and plan.kept
      == tablet.held.filter(license => not must_release(license, tablet.is_working, school_id))
    and (tablet.is_working or plan.assigned.is_empty())
    // It's given only seats that may be at this school, one for each app that it needs and lacks.
    and plan.assigned.all(
      license => could_serve(license, license.app_id, school_id)
        and app_ids.has(license.app_id)
        and not has_app(plan.kept, license.app_id)
        and plan.assigned.count(each => each.app_id == license.app_id) == 1
    )
    // The apps that it needs and still lacks are reported missing, and no others.
    and every app_id: Int {
      plan.missing_app_ids.has(app_id)
        == (app_ids.has(app_id)
          and not has_app(plan.kept, app_id)
          and not has_app(plan.assigned, app_id))
    }
}

// The school's own seats are used first, which leaves the district's for schools that have none.
fn choose(free: FreeSeats, app_id: Int, school_id: Int) -> License? {
  claim (result is none) == is_sold_out(free, app_id, school_id)
  claim if result is some(chosen) {
    could_serve(chosen, app_id, school_id)
      and seats_of(free, chosen) > 0
      and (chosen.owner is :school or is_sold_out_locally(free, app_id, school_id))
  }

  var fallback: License? = none
  for license, seats in free {
    if license.app_id != app_id or seats == 0 or not license.may_be_at(school_id) { continue }
    match license.owner {
      :school => return license
      :district => fallback = license
      :device => {}
    }
  }

  fallback
}

fn Holder.may_keep(self, license: License, school_id: Int) -> Bool {
  if @is_working { license.may_be_at(school_id) } else { license.owner is :device }
}

// Plans for a tablet to be in a classroom that needs `app_ids`, and takes the seats that it assigns
// out of `free`.
fn plan_one(tablet: Holder, school_id: Int, app_ids: [Int], edit free: FreeSeats) -> Plan {
  claim suits(result, tablet, school_id, app_ids)
  claim every license: License {
    seats_of(free, license) + result.assigned.count(each => each == license)
      == seats_of(old free, license)
  }

  claim every app_id in result.missing_app_ids {
    not tablet.is_working or is_sold_out(free, app_id, school_id)
  }

  claim every license in result.assigned {
    license.owner is :school or is_sold_out_locally(free, license.app_id, school_id)
  }

  kept = tablet.held.filter(license => tablet.may_keep(license, school_id))
  var assigned = List<License>(), missing_app_ids = List<Int>()
  for app_id in app_ids {
    if kept.any(license => license.app_id == app_id) { continue }
    if assigned.any(license => license.app_id == app_id) { continue }
    if tablet.is_working and choose(free, app_id, school_id) is some(license) {
      free[license] -= 1
      assigned.push(license)
    } else {
      missing_app_ids.push(app_id)
    }
  }

  released = tablet.held.filter(license => not tablet.may_keep(license, school_id))
  Plan { kept, released, assigned, missing_app_ids }
}

// Returns the free seats of the same licenses, once the tablets that aren't working have freed
// theirs.
fn after_freeing(free: FreeSeats, tablets: [Holder]) -> FreeSeats {
  claim every license: License {
    result.has(license) == free.has(license)
      and (not free.has(license)
        or seats_of(result, license) == seats_of(free, license) + freed(tablets, license))
  }

  var seats = copy free
  for tablet in tablets {
    if tablet.is_working { continue }
    for license in tablet.held {
      if seats.has(license) { seats[license] += 1 }
    }
  }

  seats
}

// Returns a plan for each tablet. If seats run short, earlier ones get them. `free` lists each
// license that may be assigned, even if it has no seat free, since one may be freed here.
pub fn plan(tablets: [Holder], school_id: Int, app_ids: [Int], free: FreeSeats) -> List<Plan> {
  claim result.size == tablets.size
  claim every i in 0..tablets.size { suits(result[i], tablets[i], school_id, app_ids) }

  // No tablet ends up with another school's license.
  claim every each in result {
    every license in each.kept + each.assigned { not is_foreign(license, school_id) }
  }

  // No tablet that isn't working ends up with a shared seat.
  claim every i in 0..tablets.size {
    every license in result[i].kept + result[i].assigned {
      tablets[i].is_working or license.owner is :device
    }
  }

  // No working tablet loses a license that may go with it, and no tablet loses one of its own.
  claim every i in 0..tablets.size {
    every license in tablets[i].held {
      if license.owner is :device
          or (tablets[i].is_working and not is_foreign(license, school_id)) {
        result[i].kept.has(license)
      }
    }
  }

  // What's saved is `released`, so the same is claimed of that.
  claim every i in 0..tablets.size {
    every license: License {
      result[i].released.has(license)
        == (tablets[i].held.has(license)
          and must_release(license, tablets[i].is_working, school_id))
    }
  }

  // Together they're given no more seats than were free, or are freed.
  claim every license: License {
    given(result, license) <= seats_of(free, license) + freed(tablets, license)
  }

  // A working tablet goes without an app only if those before it took every seat that it could have
  // had.
  claim every i in 0..result.size {
    every app_id in result[i].missing_app_ids {
      every license, seats in free {
        if tablets[i].is_working and could_serve(license, app_id, school_id) {
          given(result[..i], license) == seats + freed(tablets, license)
        }
      }
    }
  }

  // It gets one of the district's seats only if they took all of the school's.
  claim every i in 0..result.size {
    every shared in result[i].assigned {
      every license, seats in free {
        if shared.owner is :district
            and license.owner is :school
            and could_serve(license, shared.app_id, school_id) {
          given(result[..i], license) == seats + freed(tablets, license)
        }
      }
    }
  }

  available = after_freeing(free, tablets)
  var left = copy available, plans = List<Plan>()
  for tablet in tablets {
    invariant every license: License {
      given(plans, license) + seats_of(left, license) == seats_of(available, license)
    }

    invariant every i in 0..plans.size {
      every app_id in plans[i].missing_app_ids {
        every license: License {
          if tablets[i].is_working and could_serve(license, app_id, school_id) {
            given(plans[..i], license) == seats_of(available, license)
          }
        }
      }
    }

    invariant every i in 0..plans.size {
      every shared in plans[i].assigned {
        every license: License {
          if shared.owner is :district
              and license.owner is :school
              and could_serve(license, shared.app_id, school_id) {
            given(plans[..i], license) == seats_of(available, license)
          }
        }
      }
    }

    plans.push(plan_one(tablet, school_id, app_ids, edit left))
  }

  plans
}
