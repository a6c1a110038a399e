// Accepting a transfer: working out what happens to each tablet, and then doing it.
import error
import json { Json }
import sql { Row }
import server/db { Tx }
import server/http
import server/row_ids { Id }
import server/verbs { Verbs }
import ./access { Holding, Incoming, IncomingTablet, Manager, Tablets, Technician }
import ./carts
import ./classrooms { Classroom }
import ./inspection { CheckIn, Condition }
import ./licensing { Plan }
import ./placement { Slot }
import ./provisioning { Candidate, TabletPlan }
import ./schools
import ./transfers

pub fn add_routes(edit router: http.Router<Text>) {
  router.query("GET /transfers/:id/preview", preview)
  router.change("POST /transfers/:id/accept", accept)
}

// A CheckIn as a preview takes it, with commas between the ids.
data CheckInQuery is http.Query {
  classroom_id: Int? = none,
  cart_id: Int? = none,
  damaged_ids: IdList? = none,
  missing_ids: IdList? = none,
}

fn CheckInQuery.check_in(self) -> CheckIn {
  CheckIn {
    classroom_id: @classroom_id,
    cart_id: @cart_id,
    damaged_ids: @damaged_ids?.ids else [],
    missing_ids: @missing_ids?.ids else [],
  }
}

data IdList { ids: List<Int> }

IdList is Shown {
  fn text(self) -> Text { @ids.map(id => "{id}").join(",") }
}

IdList is FromText {
  misfit = "must be ids with commas between them"

  fn read(text: Str) -> IdList? {
    var ids = List<Int>()
    for id in text.split(',') { ids.push(try id.to_int()) }
    IdList { ids }
  }
}

data Arrival is Json {
  classroom_id: Int,
  cart_id: Int,
  keeps_local_settings: Bool,
  tablets: List<TabletArrival>,
  missing_ids: List<Int>,
}

data TabletArrival is Json {
  id: Id<Tablets>,
  serial: Text,
  name: Text,
  slot: Slot,
  condition: Condition,
  licenses: Plan,
  kept_student_ids: List<Int>,
}

fn preview(technician: Technician, edit tx: Tx, id: Int, query: CheckInQuery) -> Arrival {
  incoming = access.incoming(technician, edit tx, id)
  work_out(technician.manager, edit tx, incoming, query.check_in()).arrival
}

fn accept(technician: Technician, edit tx: Tx, id: Int, check_in: CheckIn) -> Arrival {
  // What's saved is what was planned.
  claim before provisioning.save(_, _, saved) {
    last provisioning.plan returned planned and saved == planned
  }

  claim if succeeds { provisioning.save returned _ }

  // A tablet that didn't arrive is never moved.
  claim before access.move_tablet(_, moved, _, _, _, _) { not check_in.missing_ids.has(moved) }

  incoming = access.incoming(technician, edit tx, id)
  Decision { arrival, plans } = work_out(technician.manager, edit tx, incoming, check_in)
  provisioning.save(access.incoming_seats(incoming), edit tx, plans)
  carry_out(technician.manager, edit tx, incoming, arrival)
  tx.execute(access.record_outcomes(incoming))
  transfers.close(edit tx, incoming.pending, :accepted)
  arrival
}

// ## Working it out

fn arrives(tablet: IncomingTablet) -> Bool { tablet.condition is not :missing }

// Where the tablets go, with a slot for each that arrives, in their order.
data Places { classroom: Classroom, cart_id: Int, slots: List<Slot> }

fn find_places(
  manager: Manager,
  edit tx: Tx,
  incoming: Incoming,
  checked: [IncomingTablet],
  check_in: CheckIn,
) -> Places {
  match (incoming.pending.transfer.cart_id, check_in.classroom_id, check_in.cart_id) {
    (some(cart_id), some(classroom_id), none) => Places {
      classroom: classrooms.find(manager.user, edit tx, classroom_id),
      cart_id,
      slots: checked.filter(arrives).map(tablet => tablet.slot),
    }
    (none, none, some(cart_id)) => places_in_cart(manager, edit tx, checked, cart_id)
    (some(_), _, _) => fail error.bad_request("This is a whole cart, so send just a classroom_id.")
    (none, _, _) => fail error.bad_request("These are loose tablets, so send just a cart_id.")
  }
}

fn places_in_cart(
  manager: Manager,
  edit tx: Tx,
  checked: [IncomingTablet],
  cart_id: Int,
) -> Places {
  cart = carts.find(manager.user, edit tx, cart_id)
  if checked.first_where(tablet => tablet.cart_id == cart_id) is some(tablet) {
    fail error.conflict("Tablet {tablet.id} is in that cart already.", code: "already_there")
  }

  free = carts.free_slots(manager, edit tx, cart)
  needed = checked.count(arrives)
  if free.size < needed {
    fail error.conflict("The cart has room for {free.size} of {needed}.", code: "no_room")
  }

  classroom = classrooms.find(manager.user, edit tx, cart.classroom_id)
  Places { classroom, cart_id, slots: free[..needed] }
}

data KeptAssignment is Row { tablet_id: Int, student_id: Int }

// `plans` is for the missing tablets too, whose licenses the reply leaves out.
data Decision { arrival: Arrival, plans: List<TabletPlan> }

fn work_out(manager: Manager, edit tx: Tx, incoming: Incoming, check_in: CheckIn) -> Decision {
  // No tablet that's listed as missing arrives.
  claim if succeeds {
    every tablet in result.arrival.tablets {
      tablet.condition is not :missing and not check_in.missing_ids.has(tablet.id.value)
    }
  }

  // One that's listed as damaged arrives damaged, and one that isn't working is given no seat.
  claim if succeeds {
    every tablet in result.arrival.tablets {
      (tablet.condition is :damaged or not check_in.damaged_ids.has(tablet.id.value))
        and (tablet.condition is :working or tablet.licenses.assigned.is_empty())
    }
  }

  // What the reply says of a tablet's licenses is in the plans, which are what's saved.
  claim if succeeds {
    every i, tablet in result.arrival.tablets {
      result.plans.get(i)
        == some(TabletPlan { tablet_id: tablet.id.value, licenses: tablet.licenses })
    }
  }

  offered = tx.all<IncomingTablet>(
    "select * from {access.incoming_tablets(incoming)} order by cart_id, slot"
  )
  checked = inspect(offered, check_in)
  arriving = checked.filter(arrives)
  missing = checked.filter(tablet => not arrives(tablet))
  Places { classroom, cart_id, slots } = find_places(manager, edit tx, incoming, checked, check_in)
  school = schools.find(edit tx, classroom.school_id)

  holdings = tx.all<Holding>("select * from {access.incoming_holdings(incoming)} order by app_id")
  candidates = (arriving + missing).map(tablet => Candidate {
    id: tablet.id,
    is_working: tablet.condition is :working,
  })

  plans = provisioning.plan(manager, edit tx, candidates, holdings, classroom)
  working_ids = candidates.filter(each => each.is_working).map(each => each.id)

  // A student keeps a working tablet that comes to their own classroom. These are the rows that the
  // technician could see anyway, so there are none if the tablets come from another school.
  kept = tx.all<KeptAssignment>("""
    select tablet_id, student_id
    from {access.open_assignments(manager.user)} join {access.students(manager.user)} on student.id = student_id
    where tablet_id = any({working_ids}) and student.classroom_id = {classroom.id} order by student_id
    """)

  arrival = Arrival {
    classroom_id: classroom.id,
    cart_id,
    keeps_local_settings: not incoming.changes_school(),
    tablets: List.filled_by(arriving.size, i => TabletArrival {
      id: Id<Tablets>(arriving[i].id),
      serial: arriving[i].serial,
      name: placement.tablet_name(school.code, classroom.code, cart_id, slots[i]),
      slot: slots[i],
      condition: arriving[i].condition,
      licenses: plans[i].licenses,
      kept_student_ids: kept
        .filter(each => each.tablet_id == arriving[i].id)
        .map(each => each.student_id),
    }),
    missing_ids: missing.map(tablet => tablet.id).sorted(),
  }

  Decision { arrival, plans }
}

// Returns the same tablets, each in the condition that it was found in.
fn inspect(offered: [IncomingTablet], check_in: CheckIn) -> List<IncomingTablet> {
  check_in.check_lists(offered.map(tablet => tablet.id))
  offered.map(tablet => IncomingTablet {
    ..tablet,
    condition: check_in.condition_of(tablet.id, tablet.condition),
  })
}

// ## Doing it

fn carry_out(manager: Manager, edit tx: Tx, incoming: Incoming, arrival: Arrival) {
  damaged_ids =
    arrival.tablets.filter(tablet => tablet.condition is :damaged).map(tablet => tablet.id.value)
  tx.execute(access.end_assignments_of_incoming(incoming, damaged_ids + arrival.missing_ids))
  tx.execute(access.leave_missing(incoming, arrival.missing_ids))
  if incoming.changes_school() {
    tx.execute(access.seal_assignments_of_incoming(incoming))
    tx.execute(access.clear_local_settings(incoming))
  }

  tx.execute(access.move_cart(incoming, arrival.classroom_id))
  for tablet in arrival.tablets {
    tx.must_change(
      access.move_tablet(
        incoming, tablet.id.value, arrival.cart_id, tablet.slot, tablet.name, tablet.condition,
      )
    )
  }

  // From here on, they're the technician's own tablets.
  arrived_ids = arrival.tablets.map(tablet => tablet.id.value)
  tx.execute(
    access.end_assignments_outside_classroom(manager.user, arrived_ids, arrival.classroom_id)
  )
}
