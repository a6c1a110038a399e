// Tablets, each in one slot of a cart unless it's missing.
import error
import format { Flat }
import json { Json }
import sql { Row }
import server/db { Page, Tx }
import server/http { Created }
import ./access { Admin, LastAssignment, LastStudent, Manager, User }
import ./api { Added, Paging }
import ./carts { Cart }
import ./classrooms
import ./inspection { Condition }
import ./placement { Slot }
import ./queries { Routes }
import ./schools

pub fn add_routes(edit router: any Routes of Text) {
  router.get("GET /tablets", list_tablets)
  router.get("GET /tablets/:id", show_tablet)
  router.change("POST /tablets", register)
  router.change("DELETE /tablets/:id", retire)
}

// Both are none for a missing tablet. They're then sent as null, where another none is left out.
pub data Place is Row { cart_id: Int?, slot: Slot? }
pub Place is Json { writes_null = true }

pub data Tablet is Json, Row {
  id: Int,
  serial: Text,
  name: Text,
  school_id: Int,
  place: Flat<Place>,
  condition: Condition,
  transfer_id: Int?,  // The pending transfer that it's in
}

pub fn Tablet.cart_id(self) -> Int? { @place.value.cart_id }

pub fn Tablet.check_not_leaving(self) {
  if @transfer_id is some(id) {
    fail error.conflict("Tablet {@id} is in transfer {id}.", code: "in_transfer")
  }
}

pub fn Tablet.check_working(self) {
  if @condition is not :working {
    fail error.conflict("Tablet {@id} is {@condition}.", code: "not_working")
  }
}

pub fn find(user: User, edit tx: Tx, id: Int) -> Tablet {
  tx.find<Tablet>(access.tablets(user), id) else fail error.not_found("There's no such tablet.")
}

// It's stored in capitals, so that a tablet can't be registered twice under two spellings.
type Serial = Text where is_serial(it), "must be 1 to 40 letters, digits or hyphens"

fn is_serial(text: Str) -> Bool {
  1 <= text.size <= 40 and text.bytes.all(c => c.is_letter() or c.is_digit() or c == '-')
}

data Filter is http.Query {
  cart_id: Int? = none,
  serial: Serial? = none,
  condition: Condition? = none,
}

fn list_tablets(user: User, edit tx: Tx, filter: Filter, paging: Paging) -> Page<TabletView> {
  var rows = access.tablets(user)
  if filter.cart_id is some(id) { rows = rows.where("cart_id = {id}") }
  if filter.serial is some(serial) { rows = rows.where("serial = {serial.upper_ascii()}") }
  if filter.condition is some(condition) { rows = rows.where("condition = {condition}") }
  page = tx.page<Tablet>(rows, "id", paging.page())
  Page { items: views(user, edit tx, page.items), next: page.next }
}

fn show_tablet(user: User, edit tx: Tx, id: Int) -> TabletView {
  views(user, edit tx, [find(user, edit tx, id)])[0]
}

data TabletView is Json { tablet: Flat<Tablet>, last_students: List<LastStudent>? = none }

// Tells a manager who last had each tablet that isn't working.
fn views(user: User, edit tx: Tx, tablets: [Tablet]) -> List<TabletView> {
  ids = tablets.filter(tablet => tablet.condition is not :working).map(tablet => tablet.id)
  if user.manager() is some(manager) and not ids.is_empty() {
    ended_last = tx.all<LastAssignment>(
      "select * from {access.last_assignments(manager, ids)} order by student_id"
    )
    return with_last_students(tablets, ended_last)
  }

  tablets.map(tablet => TabletView { tablet: Flat(tablet) })
}

// `ended_last` is about all of the tablets.
fn with_last_students(tablets: [Tablet], ended_last: [LastAssignment]) -> List<TabletView> {
  claim result.size == tablets.size

  // One that isn't working lists exactly its own, in order, and never another tablet's.
  claim every i in 0..tablets.size {
    result[i].tablet == Flat(tablets[i])
      and result[i].last_students
        == if tablets[i].condition is :working {
          none
        } else {
          some(ended_last.filter(each => each.tablet_id == tablets[i].id).map(each => each.student))
        }
  }

  by_tablet = ended_last.group_by(each => each.tablet_id)
  tablets.map(tablet => TabletView {
    tablet: Flat(tablet),
    last_students: if tablet.condition is :working {
      none
    } else {
      (by_tablet.get(tablet.id) else []).map(each => each.student)
    },
  })
}

data NewTablet is Json { serial: Serial, cart_id: Int, slot: Slot? = none }

fn register(manager: Manager, edit tx: Tx, new: NewTablet) -> Created<Added> {
  cart = carts.find(manager.user, edit tx, new.cart_id)
  Spot { slot, name } = pick_spot(manager, edit tx, cart, new.slot)
  added = tx.execute_one<Added>("""
    insert into {access.managed_tablets(manager)} (serial, name, school_id, cart_id, slot)
    values ({new.serial.upper_ascii()}, {name}, {cart.school_id}, {cart.id}, {slot})
    on conflict (serial) do nothing returning id
    """)
  Created(added else fail error.conflict("That serial is registered.", code: "serial_taken"))
}

// A free slot of a cart, and the name that a tablet has there.
pub data Spot { slot: Slot, name: Text }

// Picks the slot that's wanted, or else the lowest free one.
pub fn pick_spot(manager: Manager, edit tx: Tx, cart: Cart, wanted: Slot? = none) -> Spot {
  free = carts.free_slots(manager, edit tx, cart)
  slot = wanted else free.first() else fail error.conflict("The cart is full.", code: "no_room")
  error.check(slot <= cart.slots, "The cart has only {cart.slots} slots.")
  if not free.has(slot) {
    fail error.conflict("That slot has a tablet.", code: "slot_taken")
  }

  classroom = classrooms.find(manager.user, edit tx, cart.classroom_id)
  school = schools.find(edit tx, cart.school_id)
  Spot { slot, name: placement.tablet_name(school.code, classroom.code, cart.id, slot) }
}

// This also erases what other schools recorded about the tablet, so it's for an admin.
fn retire(admin: Admin, edit tx: Tx, id: Int) {
  find(admin.manager.user, edit tx, id).check_not_leaving()
  tx.must_change("delete from {access.managed_tablets(admin.manager)} where id = {id}")
}
