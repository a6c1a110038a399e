// Which licenses a tablet may hold.
import json { Json }
import sql { Row }

pub type Owner = district | school | device
pub Owner is Json
pub Owner is Row

// All that one owner has bought of one app. A tablet that holds it takes up one of its seats.
// Only a school's license has a `school_id`.
pub data License is Json, Row { id: Int, app_id: Int, owner: Owner, school_id: Int? }

pub fn License.may_be_at(self, school_id: Int) -> Bool {
  @owner is not :school or @school_id == school_id
}

// How many seats of each license are unassigned.
pub type FreeSeats = Map<License, Size>

// What happens to one tablet's licenses in a classroom.
pub data Plan is Json {
  kept: List<License>,
  released: List<License>,
  assigned: List<License>,
  missing_app_ids: List<Int>,
}

pub spec fn is_foreign(license: License, school_id: Int) -> Bool {
  license.owner is :school and license.school_id != some(school_id)
}

spec fn seats_of(free: FreeSeats, license: License) -> Int { free.get(license) else 0 }

spec fn has_app(licenses: [License], app_id: Int) -> Bool {
  any license in licenses { license.app_id == app_id }
}

// True if a tablet at this school could be given one of the license's seats, for this app.
spec fn could_serve(license: License, app_id: Int, school_id: Int) -> Bool {
  license.app_id == app_id and license.owner is not :device and not is_foreign(license, school_id)
}

spec fn is_sold_out(free: FreeSeats, app_id: Int, school_id: Int) -> Bool {
  every license, seats in free { seats == 0 or not could_serve(license, app_id, school_id) }
}

// The same, of the school's own licenses alone.
spec fn is_sold_out_locally(free: FreeSeats, app_id: Int, school_id: Int) -> Bool {
  every license, seats in free {
    seats == 0 or license.owner is not :school or not could_serve(license, app_id, school_id)
  }
}

// How many of a license's seats these plans assign.
spec fn given(plans: [Plan], license: License) -> Int {
  plans.sum(plan => plan.assigned.count(each => each == license))
}

// What a plan has to say of a tablet that holds `held`, however many seats are free.
spec fn suits(plan: Plan, held: [License], school_id: Int, app_ids: [Int]) -> Bool {
  // Another school's licenses stay behind, and all the others go with the tablet.
  plan.released == held.filter(license => is_foreign(license, school_id))
    and plan.kept == held.filter(license => not is_foreign(license, school_id))
    // It's given only seats that may be at this school, one for each app that it needs and lacks.
    and plan.assigned.all(
      license => could_serve(license, license.app_id, school_id)
        and app_ids.has(license.app_id)
        and not has_app(plan.kept, license.app_id)
        and plan.assigned.count(each => each.app_id == license.app_id) == 1
    )
    // The apps that it needs and still lacks are reported missing, and no others.
    and every app_id: Int {
      plan.missing_app_ids.has(app_id)
        == (app_ids.has(app_id)
          and not has_app(plan.kept, app_id)
          and not has_app(plan.assigned, app_id))
    }
}

// The school's own seats are used first, which leaves the district's for schools that have none.
fn choose(free: FreeSeats, app_id: Int, school_id: Int) -> License? {
  claim (result is none) == is_sold_out(free, app_id, school_id)
  claim if result is some(chosen) {
    could_serve(chosen, app_id, school_id)
      and seats_of(free, chosen) > 0
      and (chosen.owner is :school or is_sold_out_locally(free, app_id, school_id))
  }

  var fallback: License? = none
  for license, seats in free {
    if license.app_id != app_id or seats == 0 or not license.may_be_at(school_id) { continue }
    match license.owner {
      :school => return license
      :district => fallback = license
      :device => {}
    }
  }

  fallback
}

// Plans for a tablet that holds `held` to be in a classroom that needs `app_ids`, and takes the
// seats that it assigns out of `free`.
fn plan_one(held: [License], school_id: Int, app_ids: [Int], edit free: FreeSeats) -> Plan {
  claim suits(result, held, school_id, app_ids)
  claim every license: License {
    seats_of(free, license) + result.assigned.count(each => each == license)
      == seats_of(old free, license)
  }

  claim every app_id in result.missing_app_ids { is_sold_out(free, app_id, school_id) }
  claim every license in result.assigned {
    license.owner is :school or is_sold_out_locally(free, license.app_id, school_id)
  }

  kept = held.filter(license => license.may_be_at(school_id))
  var assigned = List<License>(), missing_app_ids = List<Int>()
  for app_id in app_ids {
    if kept.any(license => license.app_id == app_id) { continue }
    if assigned.any(license => license.app_id == app_id) { continue }
    if choose(free, app_id, school_id) is some(license) {
      free[license] -= 1
      assigned.push(license)
    } else {
      missing_app_ids.push(app_id)
    }
  }

  released = held.filter(license => not license.may_be_at(school_id))
  Plan { kept, released, assigned, missing_app_ids }
}

// Returns a plan for each tablet, given what each holds. If seats run short, earlier ones get them.
pub fn plan(
  tablets: [List<License>],
  school_id: Int,
  app_ids: [Int],
  free: FreeSeats,
) -> List<Plan> {
  claim result.size == tablets.size
  claim every i in 0..tablets.size { suits(result[i], tablets[i], school_id, app_ids) }

  // No tablet ends up with another school's license.
  claim every each in result {
    every license in each.kept + each.assigned { not is_foreign(license, school_id) }
  }

  // No tablet loses a license that may go with it.
  claim every i in 0..tablets.size {
    every license in tablets[i] {
      is_foreign(license, school_id) or result[i].kept.has(license)
    }
  }

  // What's saved is `released`, so the same is claimed of that.
  claim every i in 0..tablets.size {
    every license: License {
      result[i].released.has(license)
        == (tablets[i].has(license) and is_foreign(license, school_id))
    }
  }

  // Together they're given no more seats than were free.
  claim every license: License { given(result, license) <= seats_of(free, license) }

  // A tablet goes without an app only if those before it took every seat that it could have had.
  claim every i in 0..result.size {
    every app_id in result[i].missing_app_ids {
      every license, seats in free {
        if could_serve(license, app_id, school_id) { given(result[..i], license) == seats }
      }
    }
  }

  // It gets one of the district's seats only if they took all of the school's.
  claim every i in 0..result.size {
    every shared in result[i].assigned {
      every license, seats in free {
        if shared.owner is :district
            and license.owner is :school
            and could_serve(license, shared.app_id, school_id) {
          given(result[..i], license) == seats
        }
      }
    }
  }

  var left = copy free, plans = List<Plan>()
  for held in tablets { plans.push(plan_one(held, school_id, app_ids, edit left)) }
  plans
}
