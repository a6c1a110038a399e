// Accepting a transfer: working out what happens to each tablet, and then doing it.
import error
import json { Json }
import sql { Row }
import server/db { Tx }
import server/http
import server/row_ids { Id }
import ./access { Holding, Incoming, IncomingTablet, Manager, School, Tablets, Technician }
import ./carts { Cart }
import ./classrooms { Classroom }
import ./inspection { CheckIn, Condition }
import ./licensing { Plan }
import ./placement { Slot }
import ./provisioning { Candidate, TabletPlan }
import ./queries { Routes }
import ./schools
import ./transfers

pub fn add_routes(edit router: any Routes of Text) {
  router.get("GET /transfers/:id/preview", preview)
  router.change("POST /transfers/:id/accept", accept)
}

// A CheckIn as a preview takes it, with commas between the ids.
data CheckInQuery is http.Query {
  classroom_id: Int? = none,
  cart_id: Int? = none,
  damaged_ids: IdList? = none,
  missing_ids: IdList? = none,
}

fn CheckInQuery.check_in(self) -> CheckIn {
  CheckIn {
    classroom_id: @classroom_id,
    cart_id: @cart_id,
    damaged_ids: @damaged_ids?.ids else [],
    missing_ids: @missing_ids?.ids else [],
  }
}

data IdList { ids: List<Int> }

IdList is Shown {
  fn text(self) -> Text { @ids.map(id => "{id}").join(",") }
}

IdList is FromText {
  misfit = "must be ids with commas between them"

  fn read(text: Str) -> IdList? {
    var ids = List<Int>()
    for id in text.split(',') { ids.push(try id.to_int()) }
    IdList { ids }
  }
}

data Arrival is Json {
  classroom_id: Int,
  cart_id: Int,
  keeps_local_settings: Bool,
  tablets: List<TabletArrival>,
  missing_ids: List<Int>,
}

data TabletArrival is Json {
  id: Id<Tablets>,
  serial: Text,
  name: Text,
  slot: Slot,
  condition: Condition,
  licenses: Plan,
  kept_student_ids: List<Int>,
}

fn preview(technician: Technician, edit tx: Tx, id: Int, query: CheckInQuery) -> Arrival {
  incoming = access.incoming(technician, edit tx, id)
  work_out(technician.manager, edit tx, incoming, query.check_in()).arrival
}

fn accept(technician: Technician, edit tx: Tx, id: Int, check_in: CheckIn) -> Arrival {
  // What's saved is what was planned.
  claim before provisioning.save(_, _, saved) {
    last provisioning.plan returned planned and saved == planned
  }

  claim if succeeds { provisioning.save returned _ }

  // A tablet that didn't arrive is never moved.
  claim before access.move_tablet(_, moved, _, _, _, _) { not check_in.missing_ids.has(moved) }

  incoming = access.incoming(technician, edit tx, id)
  Decision { arrival, plans } = work_out(technician.manager, edit tx, incoming, check_in)
  provisioning.save(access.incoming_seats(incoming), edit tx, plans)
  carry_out(technician.manager, edit tx, incoming, arrival)
  tx.execute(access.record_outcomes(incoming))
  transfers.close(edit tx, incoming.pending, :accepted)
  arrival
}

// ## Working it out

// `plans` is for the missing tablets too, whose licenses the reply leaves out.
data Decision { arrival: Arrival, plans: List<TabletPlan> }

fn work_out(manager: Manager, edit tx: Tx, incoming: Incoming, check_in: CheckIn) -> Decision {
  // No tablet that's listed as missing arrives.
  claim if succeeds {
    every tablet in result.arrival.tablets {
      tablet.condition is not :missing and not check_in.missing_ids.has(tablet.id.value)
    }
  }

  // One that's listed as damaged arrives damaged, and one that isn't working is given no seat.
  claim if succeeds {
    every tablet in result.arrival.tablets {
      (tablet.condition is :damaged or not check_in.damaged_ids.has(tablet.id.value))
        and (tablet.condition is :working or tablet.licenses.assigned.is_empty())
    }
  }

  // What the reply says of a tablet's licenses is in the plans, which are what's saved.
  claim if succeeds {
    every tablet in result.arrival.tablets {
      result.plans.has(TabletPlan { tablet_id: tablet.id.value, licenses: tablet.licenses })
    }
  }

  checked = inspect(edit tx, incoming, check_in)
  places = find_places(manager, edit tx, incoming, checked, check_in)
  plans = plan_licenses(manager, edit tx, incoming, checked, places.classroom)
  kept = find_kept(manager, edit tx, checked, places.classroom)
  arrival = Arrival {
    classroom_id: places.classroom.id,
    cart_id: places.cart_id,
    keeps_local_settings: not incoming.changes_school(),
    tablets: checked.filter(arrives).map(tablet => describe(tablet, places, plans, kept)),
    missing_ids: checked.filter(tablet => not arrives(tablet)).map(tablet => tablet.id).sorted(),
  }

  Decision { arrival, plans }
}

fn arrives(tablet: IncomingTablet) -> Bool { tablet.condition is not :missing }

// A transfer's tablets, each in the condition that it was found in. They're in the order of their
// old carts and slots, which is also the order in which they get slots and seats. No two have the
// same id, so whatever is worked out for a tablet can be looked up by that.
type Checked = List<IncomingTablet>
  where every i in 0..it.size {
    every j in 0..i { it[j].id != it[i].id }
  }

fn inspect(edit tx: Tx, incoming: Incoming, check_in: CheckIn) -> Checked {
  offered = tx.all<IncomingTablet>(
    "select * from {access.incoming_tablets(incoming)} order by cart_id, slot"
  )
  check_in.check_lists(offered.map(tablet => tablet.id))

  // allow(slow-guard): A transfer has at most 100 tablets.
  offered.map(tablet => IncomingTablet {
    ..tablet,
    condition: check_in.condition_of(tablet.id, tablet.condition),
  })
}

// Where the tablets go. `slots` has one for each that arrives, by its id.
data Places { school: School, classroom: Classroom, cart_id: Int, slots: Map<Int, Slot> }

fn find_places(
  manager: Manager,
  edit tx: Tx,
  incoming: Incoming,
  checked: [IncomingTablet],
  check_in: CheckIn,
) -> Places {
  (classroom_id, cart_id, slots) = match (
    incoming.pending.transfer.cart_id,
    check_in.classroom_id,
    check_in.cart_id,
  ) {
    (some(cart_id), some(classroom_id), none) =>
      (classroom_id, cart_id, Map.of(checked.filter(arrives), tablet => (tablet.id, tablet.slot)))
    (none, none, some(cart_id)) => {
      cart = carts.find(manager.user, edit tx, cart_id)
      (cart.classroom_id, cart_id, slots_in(manager, edit tx, checked, cart))
    }
    (some(_), _, _) => fail error.bad_request("This is a whole cart, so send just a classroom_id.")
    (none, _, _) => fail error.bad_request("These are loose tablets, so send just a cart_id.")
  }

  classroom = classrooms.find(manager.user, edit tx, classroom_id)
  Places { school: schools.find(edit tx, classroom.school_id), classroom, cart_id, slots }
}

// Gives the loose tablets that arrive a cart's lowest free slots.
fn slots_in(
  manager: Manager,
  edit tx: Tx,
  checked: [IncomingTablet],
  cart: Cart,
) -> Map<Int, Slot> {
  if checked.first_where(tablet => tablet.cart_id == cart.id) is some(tablet) {
    fail error.conflict("Tablet {tablet.id} is in that cart already.", code: "already_there")
  }

  (free, arriving) = (carts.free_slots(manager, edit tx, cart), checked.filter(arrives))
  if free.size < arriving.size {
    fail error.conflict("The cart has room for {free.size} of {arriving.size}.", code: "no_room")
  }

  Map.of_pairs(List.filled_by(arriving.size, i => (arriving[i].id, free[i])))
}

// The missing tablets are planned for too, since they give up their seats.
fn plan_licenses(
  manager: Manager,
  edit tx: Tx,
  incoming: Incoming,
  checked: [IncomingTablet],
  classroom: Classroom,
) -> List<TabletPlan> {
  holdings = tx.all<Holding>("select * from {access.incoming_holdings(incoming)} order by app_id")
  candidates =
    checked.map(tablet => Candidate { id: tablet.id, is_working: tablet.condition is :working })
  provisioning.plan(manager, edit tx, candidates, holdings, classroom)
}

data KeptAssignment is Row { tablet_id: Int, student_id: Int }

// A student keeps a working tablet that comes to their own classroom. These are the rows that the
// technician could see anyway, so there are none if the tablets come from another school.
fn find_kept(
  manager: Manager,
  edit tx: Tx,
  checked: [IncomingTablet],
  classroom: Classroom,
) -> List<KeptAssignment> {
  working_ids = checked.filter(tablet => tablet.condition is :working).map(tablet => tablet.id)
  tx.all<KeptAssignment>("""
    select tablet_id, student_id
    from {access.open_assignments(manager.user)} join {access.students(manager.user)} on student.id = student_id
    where tablet_id = any({working_ids}) and student.classroom_id = {classroom.id} order by student_id
    """)
}

// Returns the reply's entry for a tablet that arrives. `plans` and `kept` are about all of them.
fn describe(
  tablet: IncomingTablet,
  places: Places,
  plans: [TabletPlan],
  kept: [KeptAssignment],
) -> TabletArrival {
  slot = places.slots[tablet.id]
  plan =
    plans.first_where(each => each.tablet_id == tablet.id) else panic("every tablet is planned for")
  TabletArrival {
    id: Id<Tablets>(tablet.id),
    serial: tablet.serial,
    name: placement.tablet_name(places.school.code, places.classroom.code, places.cart_id, slot),
    slot,
    condition: tablet.condition,
    licenses: plan.licenses,
    kept_student_ids: kept.filter(each => each.tablet_id == tablet.id).map(each => each.student_id),
  }
}

// ## Doing it

fn carry_out(manager: Manager, edit tx: Tx, incoming: Incoming, arrival: Arrival) {
  damaged_ids =
    arrival.tablets.filter(tablet => tablet.condition is :damaged).map(tablet => tablet.id.value)
  tx.execute(access.end_assignments_of_incoming(incoming, damaged_ids + arrival.missing_ids))
  tx.execute(access.leave_missing(incoming, arrival.missing_ids))
  if incoming.changes_school() {
    tx.execute(access.seal_assignments_of_incoming(incoming))
    tx.execute(access.clear_local_settings(incoming))
  }

  tx.execute(access.move_cart(incoming, arrival.classroom_id))
  for tablet in arrival.tablets {
    tx.must_change(
      access.move_tablet(
        incoming, tablet.id.value, arrival.cart_id, tablet.slot, tablet.name, tablet.condition,
      )
    )
  }

  // From here on, they're the technician's own tablets.
  arrived_ids = arrival.tablets.map(tablet => tablet.id.value)
  tx.execute(
    access.end_assignments_outside_classroom(manager.user, arrived_ids, arrival.classroom_id)
  )
}
