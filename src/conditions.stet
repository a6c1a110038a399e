// Changing a tablet's condition, and with it where the tablet is and what it may hold.
import error
import json { Json }
import sql
import server/db { Tx }
import ./access { Manager, Tablets, User }
import ./carts { Cart }
import ./inspection { Condition }
import ./provisioning
import ./queries { Routes }
import ./tablets { Spot, Tablet }

pub fn add_routes(edit router: any Routes of Text) {
  router.change("PUT /tablets/:id/condition", set_condition)
}

data NewCondition is Json { condition: Condition, cart_id: Int? = none }

type Change = nothing | damage | loss | repair | recovery(cart_id: Int)

// Fails with 400 unless the request has a cart just when it needs one.
fn change_from(current: Condition, new: NewCondition) -> Change {
  match (current, new.condition, new.cart_id) {
    (:working | :damaged, :missing, none) => :loss
    (:working, :damaged, none) => :damage
    (:damaged, :working, none) => :repair
    (:missing, :working | :damaged, some(cart_id)) => :recovery(cart_id)
    (_, _, none) if new.condition == current => :nothing
    else => fail error.bad_request(
      "Send a cart_id for a missing tablet that's been found, and only then."
    )
  }
}

fn set_condition(user: User, edit tx: Tx, id: Int, new: NewCondition) {
  tablet = tablets.find(user, edit tx, id)
  manager = user.manager() else return report_damage(user, edit tx, tablet, new)
  match change_from(tablet.condition, new) {
    :nothing => {}
    :damage => mark_damaged(user, edit tx, id)
    :loss => mark_missing(manager, edit tx, tablet)
    :repair => mark_repaired(manager, edit tx, tablet)
    :recovery(cart_id) => put_back(manager, edit tx, tablet, cart_id, new.condition)
  }
}

// This is all that a teacher may do. They reach no missing tablet, so they can't be finding one.
fn report_damage(teacher: User, edit tx: Tx, tablet: Tablet, new: NewCondition) {
  if new.condition is not :damaged { fail access.not_for_teachers() }
  if change_from(tablet.condition, new) is :damage { mark_damaged(teacher, edit tx, tablet.id) }
}

// ## Out of use

fn mark_damaged(user: User, edit tx: Tx, id: Int) {
  take_out_of_use(user, edit tx, id)
  tx.must_change(access.mark_damaged(user, id))
}

fn mark_missing(manager: Manager, edit tx: Tx, tablet: Tablet) {
  tablet.check_not_leaving()
  take_out_of_use(manager.user, edit tx, tablet.id)
  tx.must_change(access.mark_missing(access.managed_tablets(manager).where("id = {tablet.id}")))
}

fn take_out_of_use(user: User, edit tx: Tx, id: Int) {
  tx.execute(access.free_shared_seats(user, id))
  tx.execute(access.end_assignments_of_tablet(user, id))
}

// ## Back in use

fn mark_repaired(manager: Manager, edit tx: Tx, tablet: Tablet) {
  cart_id = tablet.cart_id() else panic("a constraint keeps a damaged tablet in its cart")
  cart = carts.find(manager.user, edit tx, cart_id)
  restore(manager, edit tx, tablet.id, cart, :working)
}

// Gives a missing tablet a slot and a name, and the condition in which it was found.
fn put_back(manager: Manager, edit tx: Tx, tablet: Tablet, cart_id: Int, condition: Condition) {
  cart = carts.find(manager.user, edit tx, cart_id)
  if cart.school_id != tablet.school_id {
    fail error.conflict("The cart is at another school.", code: "other_school")
  }

  spot = tablets.pick_spot(manager, edit tx, cart)
  restore(manager, edit tx, tablet.id, cart, condition, spot)
}

// Saves the condition of a tablet that's in this cart, or that takes `new_spot` in it. If it's
// working, it gets seats for its classroom's apps.
fn restore(
  manager: Manager,
  edit tx: Tx,
  id: Int,
  cart: Cart,
  condition: Condition,
  new_spot: Spot? = none,
) {
  var changes: sql.Assign<Tablets, sql.Everyone> = "condition = {condition}"
  if new_spot is some(spot) {
    changes.add("cart_id = {cart.id}, slot = {spot.slot}, name = {spot.name}")
  }

  tx.must_change("update {access.managed_tablets(manager)} set {changes} where id = {id}")
  if condition is :working {
    _ = provisioning.fill_gaps(manager, edit tx, [id], cart.classroom_id)
  }
}
