// Carts, which stand in a classroom and have a slot for each tablet.
import error
import json { Json }
import sql { Row }
import server/db { Page, Tx }
import server/http { Created }
import server/row
import ./access { Manager, User }
import ./api { Added, Paging }
import ./classrooms
import ./placement { Slot }
import ./queries { Routes }

pub fn add_routes(edit router: any Routes of Text) {
  router.get("GET /carts", list_carts)
  router.change("POST /carts", create_cart)
}

pub data Cart is Json, Row {
  id: Int,
  school_id: Int,
  classroom_id: Int,
  slots: Slot,
  transfer_id: Int?,  // The pending transfer that the whole cart is in
}

pub fn Cart.check_not_leaving(self) {
  if @transfer_id is some(id) {
    fail error.conflict("Cart {@id} is in transfer {id}.", code: "in_transfer")
  }
}

pub fn find(user: User, edit tx: Tx, id: Int) -> Cart {
  tx.find<Cart>(access.carts(user), id) else fail error.not_found("There's no such cart.")
}

// It fails for a cart that's on offer, so that a school is sent just what it was offered.
pub fn free_slots(manager: Manager, edit tx: Tx, cart: Cart) -> List<Slot> {
  cart.check_not_leaving()
  taken = tx.all<Slot>(access.taken_slots(manager.user, cart.id))
  placement.free_slots(cart.slots, taken)
}

data Filter is http.Query { classroom_id: Int? = none }

fn list_carts(user: User, edit tx: Tx, filter: Filter, paging: Paging) -> Page<Cart> {
  var rows = access.carts(user)
  if filter.classroom_id is some(id) { rows = rows.where("classroom_id = {id}") }
  tx.page<Cart>(rows, "id", paging.page())
}

data NewCart is Json { classroom_id: Int, slots: Slot }

fn create_cart(manager: Manager, edit tx: Tx, new: NewCart) -> Created<Added> {
  classroom = classrooms.find(manager.user, edit tx, new.classroom_id)
  Created(row.required(tx.execute_one<Added>("""
    insert into {access.managed_carts(manager)} (school_id, classroom_id, slots)
    values ({classroom.school_id}, {classroom.id}, {new.slots}) returning id
    """)))
}
