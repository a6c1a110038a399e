// Changing a tablet's condition, and with it what the tablet may hold.
import json { Json }
import server/db { Tx }
import server/http
import server/verbs { Verbs }
import ./access { Manager, User }
import ./carts
import ./inspection { Condition }
import ./provisioning
import ./tablets { Tablet }

pub fn add_routes(edit router: http.Router<Text>) {
  router.change("PUT /tablets/:id/condition", set_condition)
}

data NewCondition is Json { condition: Condition }

fn set_condition(user: User, edit tx: Tx, id: Int, new: NewCondition) {
  tablet = tablets.find(user, edit tx, id)
  match new.condition {
    :working => mark_working(user.as_manager(), edit tx, tablet)
    :damaged => mark_damaged(user, edit tx, tablet)
  }
}

fn mark_working(manager: Manager, edit tx: Tx, tablet: Tablet) {
  if tablet.condition is :working { return }
  tx.must_change(
    "update {access.managed_tablets(manager)} set condition = 'working' where id = {tablet.id}"
  )
  cart = carts.find(manager.user, edit tx, tablet.cart_id)
  _ = provisioning.fill_gaps(manager, edit tx, [tablet.id], cart.classroom_id)
}

fn mark_damaged(user: User, edit tx: Tx, tablet: Tablet) {
  if tablet.condition is :damaged { return }
  take_out_of_use(user, edit tx, tablet.id)
  tx.must_change(access.mark_damaged(user, tablet.id))
}

fn take_out_of_use(user: User, edit tx: Tx, id: Int) {
  tx.execute(access.free_shared_seats(user, id))
  tx.execute("update {access.open_assignments(user)} set ended_at = now() where tablet_id = {id}")
}
