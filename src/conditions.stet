// Changing a tablet's condition, and with it where the tablet is and what it may hold.
import error
import json { Json }
import server/db { Tx }
import server/http
import server/verbs { Verbs }
import ./access { Manager, User }
import ./carts
import ./inspection { Condition }
import ./provisioning
import ./tablets { Tablet }

pub fn add_routes(edit router: http.Router<Text>) {
  router.change("PUT /tablets/:id/condition", set_condition)
}

data NewCondition is Json { condition: Condition, cart_id: Int? = none }

fn set_condition(user: User, edit tx: Tx, id: Int, new: NewCondition) {
  tablet = tablets.find(user, edit tx, id)
  if new.condition is not :damaged { _ = user.as_manager() }
  is_found = tablet.condition is :missing and new.condition is not :missing
  error.check(
    is_found == (new.cart_id is not none),
    "Send a cart_id for a missing tablet that's been found, and only then.",
  )

  if new.condition == tablet.condition { return }
  match new.condition {
    :missing => mark_missing(user.as_manager(), edit tx, tablet)
    _ if new.cart_id is some(cart_id) =>
      put_back(user.as_manager(), edit tx, tablet, cart_id, new.condition)
    :damaged => mark_damaged(user, edit tx, id)
    :working => mark_repaired(user.as_manager(), edit tx, tablet)
  }
}

// ## Out of use

fn mark_damaged(user: User, edit tx: Tx, id: Int) {
  take_out_of_use(user, edit tx, id)
  tx.must_change(access.mark_damaged(user, id))
}

fn mark_missing(manager: Manager, edit tx: Tx, tablet: Tablet) {
  tablet.check_not_leaving()
  take_out_of_use(manager.user, edit tx, tablet.id)
  tx.must_change("""
    update {access.managed_tablets(manager)} set condition = 'missing', cart_id = null, slot = null
    where id = {tablet.id}
    """)
}

fn take_out_of_use(user: User, edit tx: Tx, id: Int) {
  tx.execute(access.free_shared_seats(user, id))
  tx.execute(access.end_assignments_of_tablet(user, id))
}

// ## Back in use

fn mark_repaired(manager: Manager, edit tx: Tx, tablet: Tablet) {
  cart_id = tablet.cart_id() else panic("a constraint keeps a damaged tablet in its cart")
  cart = carts.find(manager.user, edit tx, cart_id)
  tx.must_change(
    "update {access.managed_tablets(manager)} set condition = 'working' where id = {tablet.id}"
  )
  _ = provisioning.fill_gaps(manager, edit tx, [tablet.id], cart.classroom_id)
}

// Gives a missing tablet a slot and a name, and the condition in which it was found.
fn put_back(manager: Manager, edit tx: Tx, tablet: Tablet, cart_id: Int, condition: Condition) {
  cart = carts.find(manager.user, edit tx, cart_id)
  if cart.school_id != tablet.school_id {
    fail error.conflict("The cart is at another school.", code: "other_school")
  }

  slot = carts.free_slots(manager, edit tx, cart).first()
    else fail error.conflict("The cart is full.", code: "no_room")
  name = tablets.name_in(manager.user, edit tx, cart, slot)
  tx.must_change("""
    update {access.managed_tablets(manager)}
    set condition = {condition}, cart_id = {cart_id}, slot = {slot}, name = {name}
    where id = {tablet.id}
    """)
  if condition is :working {
    _ = provisioning.fill_gaps(manager, edit tx, [tablet.id], cart.classroom_id)
  }
}
