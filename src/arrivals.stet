// Accepting a transfer: working out what happens to each tablet, and then doing it.
import error
import json { Json }
import sql { Row }
import server/db { Tx }
import server/http
import server/row_ids { Id }
import server/verbs { Verbs }
import ./access { Holding, Incoming, IncomingTablet, Manager, Tablets, Technician }
import ./carts
import ./classrooms { Classroom }
import ./inspection { Condition }
import ./licensing { Plan }
import ./placement { Slot }
import ./provisioning { Candidate, TabletPlan }
import ./schools
import ./transfers

pub fn add_routes(edit router: http.Router<Text>) {
  router.query("GET /transfers/:id/preview", preview)
  router.change("POST /transfers/:id/accept", accept)
}

// A whole cart is accepted into a classroom, and loose tablets into a cart.
data Destination is Json { classroom_id: Int? = none, cart_id: Int? = none }
data DestinationQuery is http.Query { classroom_id: Int? = none, cart_id: Int? = none }

data Arrival is Json {
  classroom_id: Int,
  cart_id: Int,
  keeps_local_settings: Bool,
  tablets: List<TabletArrival>,
}

data TabletArrival is Json {
  id: Id<Tablets>,
  serial: Text,
  name: Text,
  slot: Slot,
  condition: Condition,
  licenses: Plan,
  kept_student_ids: List<Int>,
}

fn preview(technician: Technician, edit tx: Tx, id: Int, to: DestinationQuery) -> Arrival {
  incoming = access.incoming(technician, edit tx, id)
  work_out(technician.manager, edit tx, incoming, Destination {
    classroom_id: to.classroom_id,
    cart_id: to.cart_id,
  })
}

fn accept(technician: Technician, edit tx: Tx, id: Int, to: Destination) -> Arrival {
  // What's saved is what was planned.
  claim before provisioning.save(_, _, saved) {
    last provisioning.plan returned planned and saved == planned
  }

  claim if succeeds { provisioning.save returned _ }

  incoming = access.incoming(technician, edit tx, id)
  arrival = work_out(technician.manager, edit tx, incoming, to)
  carry_out(technician.manager, edit tx, incoming, arrival)
  tx.execute(access.record_outcomes(incoming))
  transfers.close(edit tx, incoming.pending, :accepted)
  arrival
}

// ## Working it out

// Where the tablets go, with a slot for each in their order.
data Places { classroom: Classroom, cart_id: Int, slots: List<Slot> }

fn find_places(
  manager: Manager,
  edit tx: Tx,
  incoming: Incoming,
  arriving: [IncomingTablet],
  to: Destination,
) -> Places {
  match (incoming.pending.transfer.cart_id, to.classroom_id, to.cart_id) {
    (some(cart_id), some(classroom_id), none) => Places {
      classroom: classrooms.find(manager.user, edit tx, classroom_id),
      cart_id,
      slots: arriving.map(tablet => tablet.slot),
    }
    (none, none, some(cart_id)) => places_in_cart(manager, edit tx, arriving, cart_id)
    (some(_), _, _) => fail error.bad_request("This is a whole cart, so send just a classroom_id.")
    (none, _, _) => fail error.bad_request("These are loose tablets, so send just a cart_id.")
  }
}

fn places_in_cart(
  manager: Manager,
  edit tx: Tx,
  arriving: [IncomingTablet],
  cart_id: Int,
) -> Places {
  cart = carts.find(manager.user, edit tx, cart_id)
  if arriving.first_where(tablet => tablet.cart_id == cart_id) is some(tablet) {
    fail error.conflict("Tablet {tablet.id} is in that cart already.", code: "already_there")
  }

  free = carts.free_slots(manager, edit tx, cart)
  if free.size < arriving.size {
    fail error.conflict("The cart has room for {free.size} of {arriving.size}.", code: "no_room")
  }

  classroom = classrooms.find(manager.user, edit tx, cart.classroom_id)
  Places { classroom, cart_id, slots: free[..arriving.size] }
}

data Use is Row { tablet_id: Int, student_id: Int }

fn work_out(manager: Manager, edit tx: Tx, incoming: Incoming, to: Destination) -> Arrival {
  arriving = tx.all<IncomingTablet>(
    "select * from {access.incoming_tablets(incoming)} order by cart_id, slot"
  )
  Places { classroom, cart_id, slots } = find_places(manager, edit tx, incoming, arriving, to)
  school = schools.find(edit tx, classroom.school_id)

  ids = arriving.map(tablet => tablet.id)
  holdings = tx.all<Holding>("select * from {access.incoming_holdings(incoming)} order by app_id")
  candidates =
    arriving.map(tablet => Candidate { id: tablet.id, is_working: tablet.condition is :working })
  plans = provisioning.plan(manager, edit tx, candidates, holdings, classroom)

  // A student keeps a tablet that comes to their own classroom. These are the rows that the
  // technician could see anyway, so there are none if the tablets come from another school.
  kept = tx.all<Use>("""
    select tablet_id, student_id
    from {access.open_assignments(manager.user)} join {access.students(manager.user)} on student.id = student_id
    where tablet_id = any({ids}) and student.classroom_id = {classroom.id} order by student_id
    """)

  Arrival {
    classroom_id: classroom.id,
    cart_id,
    keeps_local_settings: not incoming.changes_school(),
    tablets: List.filled_by(arriving.size, i => TabletArrival {
      id: Id<Tablets>(ids[i]),
      serial: arriving[i].serial,
      name: placement.tablet_name(school.code, classroom.code, cart_id, slots[i]),
      slot: slots[i],
      condition: arriving[i].condition,
      licenses: plans[i].licenses,
      kept_student_ids: kept.filter(use => use.tablet_id == ids[i]).map(use => use.student_id),
    }),
  }
}

// ## Doing it

fn carry_out(manager: Manager, edit tx: Tx, incoming: Incoming, arrival: Arrival) {
  if incoming.changes_school() {
    tx.execute(access.seal_assignments(incoming))
    tx.execute(access.clear_local_settings(incoming))
  }

  tx.execute(access.move_cart(incoming, arrival.classroom_id))
  for tablet in arrival.tablets {
    tx.must_change(
      access.move_tablet(incoming, tablet.id.value, arrival.cart_id, tablet.slot, tablet.name)
    )
  }

  // From here on, they're the technician's own tablets.
  tx.execute("""
    update {access.open_assignments(manager.user)} set ended_at = now()
    where tablet_id = any({arrival.tablets.map(tablet => tablet.id.value)})
      and student_id not in (
        select student.id from {access.students(manager.user)}
        where student.classroom_id = {arrival.classroom_id})
    """)

  plans = arrival.tablets.map(tablet => TabletPlan {
    tablet_id: tablet.id.value,
    licenses: tablet.licenses,
  })

  provisioning.save(manager, edit tx, plans)
}
