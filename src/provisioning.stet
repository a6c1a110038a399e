// Licensing many tablets at once, for the apps that their classroom needs.
import json { Json }
import server/db { Tx }
import ./access { Editable, Holding, LicenseRow, Manager, Seats }
import ./carts
import ./classrooms { Classroom }
import ./licenses { Seat }
import ./licensing { FreeSeats, Holder, License, Plan, is_foreign, must_release }
import ./queries { Routes }

pub fn add_routes(edit router: any Routes of Text) {
  router.change("POST /carts/:id/assign-licenses", assign_needed)
  router.change("POST /carts/:id/release-unneeded-licenses", release_unneeded)
}

pub data Candidate { id: Int, is_working: Bool }
pub data TabletPlan { tablet_id: Int, licenses: Plan }

// Plans for these tablets to be in the classroom, in the same order. `holdings` is what they hold,
// which has to include any license that's for one of the classroom's apps, or has to be released.
pub fn plan(
  manager: Manager,
  edit tx: Tx,
  tablets: [Candidate],
  holdings: [Holding],
  classroom: Classroom,
) -> List<TabletPlan> {
  claim if succeeds {
    result.map(each => each.tablet_id) == tablets.map(each => each.id)
  }

  // Each tablet gives up exactly what it must, of what it holds itself.
  claim if succeeds {
    every i in 0..tablets.size {
      every license: License {
        result[i].licenses.released.has(license)
          == (holdings.has(Holding { tablet_id: tablets[i].id, license })
            and must_release(license, tablets[i].is_working, classroom.school_id))
      }
    }
  }

  // It's given nothing of another school's, and nothing at all unless it's working.
  claim if succeeds {
    every i in 0..tablets.size {
      every license in result[i].licenses.assigned {
        tablets[i].is_working and not is_foreign(license, classroom.school_id)
      }
    }
  }

  app_ids = classrooms.needs(manager.user, edit tx, classroom.id).apps.map(app => app.id)
  holders = tablets.map(tablet => Holder {
    is_working: tablet.is_working,
    held: holdings.filter(each => each.tablet_id == tablet.id).map(each => each.license),
  })

  free = free_seats(manager, edit tx, classroom.school_id, app_ids)
  plans = licensing.plan(holders, classroom.school_id, app_ids, free)
  List.filled_by(tablets.size, i => TabletPlan { tablet_id: tablets[i].id, licenses: plans[i] })
}

fn free_seats(manager: Manager, edit tx: Tx, school_id: Int, app_ids: [Int]) -> FreeSeats {
  stock = tx.all<LicenseRow>("""
    select * from {access.licenses(manager)}
    where app_id = any({app_ids}) and (owner = 'district' or school_id = {school_id})
    """)
  Map.of(stock, each => (each.license(), each.free()))
}

data SeatChanges { released: List<Seat>, assigned: List<Seat> }

spec fn is_seat_of(row: Seat, tablet_id: Int, licenses: [License]) -> Bool {
  row.tablet_id == tablet_id and any license in licenses {
    row.license_id == license.id and row.app_id == license.app_id
  }
}

// Returns the rows to delete and to insert.
fn seat_changes(plans: [TabletPlan]) -> SeatChanges {
  claim every row: Seat {
    result.released.has(row)
      == any each in plans { is_seat_of(row, each.tablet_id, each.licenses.released) }
  }

  claim every row: Seat {
    result.assigned.has(row)
      == any each in plans { is_seat_of(row, each.tablet_id, each.licenses.assigned) }
  }

  var released = List<Seat>(), assigned = List<Seat>()
  for plan in plans {
    for license in plan.licenses.released { released.push(seat(plan.tablet_id, license)) }
    for license in plan.licenses.assigned { assigned.push(seat(plan.tablet_id, license)) }
  }

  SeatChanges { released, assigned }
}

// `seats` has to reach each of the tablets.
pub fn save(seats: Editable<Seats>, edit tx: Tx, plans: [TabletPlan]) {
  SeatChanges { released, assigned } = seat_changes(plans)
  tx.execute("""
    delete from {seats} where (tablet_id, app_id) in (select * from unnest(
      {released.map(each => each.tablet_id)}::bigint[], {released.map(each => each.app_id)}::bigint[]))
    """)
  _ = tx.insert_all(seats, assigned)
}

fn seat(tablet_id: Int, license: License) -> Seat {
  Seat { tablet_id, app_id: license.app_id, license_id: license.id }
}

// Gives seats to working tablets, which are in the classroom already, for the apps that they lack.
pub fn fill_gaps(manager: Manager, edit tx: Tx, ids: [Int], classroom_id: Int) -> List<TabletPlan> {
  claim before save(_, _, saved) { last plan returned planned and saved == planned }
  claim if succeeds { save returned _ }

  classroom = classrooms.find(manager.user, edit tx, classroom_id)
  holdings = tx.all<Holding>(
    "select * from {access.needed_holdings(manager.user, classroom_id)} where tablet_id = any({ids})"
  )
  working = ids.map(id => Candidate { id, is_working: true })
  plans = plan(manager, edit tx, working, holdings, classroom)
  save(access.managed_seats(manager), edit tx, plans)
  plans
}

data Assigned is Json { assigned: Size, still_missing: Size }

// Fills the gaps in a cart, as after a purchase or a change to its classroom's apps.
fn assign_needed(manager: Manager, edit tx: Tx, id: Int) -> Assigned {
  claim before save(_, _, saved) { last plan returned planned and saved == planned }
  claim if succeeds { save returned _ }

  cart = carts.find(manager.user, edit tx, id)
  ids = tx.all<Int>("""
    select id from {access.tablets(manager.user)}
    where cart_id = {id} and condition = 'working' order by slot
    """)
  plans = fill_gaps(manager, edit tx, ids, cart.classroom_id)
  Assigned {
    assigned: plans.sum(each => each.licenses.assigned.size),
    still_missing: plans.sum(each => each.licenses.missing_app_ids.size),
  }
}

data Released is Json { released: Size }

// Frees the seats that a cart's tablets hold for apps which its classroom doesn't need.
fn release_unneeded(manager: Manager, edit tx: Tx, id: Int) -> Released {
  user = manager.user
  cart = carts.find(user, edit tx, id)
  released = tx.execute_and_count("""
    delete from {access.managed_seats(manager)}
    where tablet_id in (select tablet.id from {access.tablets(user)} where tablet.cart_id = {id})
      and app_id not in (
        select needed_app.app_id from {access.needed_apps(user)}
        where needed_app.classroom_id = {cart.classroom_id})
      and not exists (
        select 1 from {access.managed_licenses(manager)}
        where license.id = seat.license_id and license.owner = 'device')
    """)
  Released { released }
}
