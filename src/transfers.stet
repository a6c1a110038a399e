// Offering tablets to a school, and calling that off. Nothing moves until the offer is accepted.
import error
import json { Json }
import sql { Row }
import server/db { Page, Tx }
import server/http { Created }
import server/row
import ./access { Manager, Pending, Status, Technician, Transfer }
import ./api { Added, Paging }
import ./carts
import ./inspection { Outcome }
import ./placement
import ./queries { Routes }
import ./schools
import ./tablets { Tablet }

pub fn add_routes(edit router: any Routes of Text) {
  router.get("GET /transfers", list_transfers)
  router.get("GET /transfers/:id", show_transfer)
  router.change("POST /transfers", create_transfer)
  router.change("POST /transfers/:id/cancel", cancel)
  router.change("POST /transfers/:id/decline", decline)
}

data Filter is http.Query { status: Status? = none }

fn list_transfers(manager: Manager, edit tx: Tx, filter: Filter, paging: Paging) -> Page<Transfer> {
  var rows = access.transfers(manager)
  if filter.status is some(status) { rows = rows.where("status = {status}") }
  tx.page<Transfer>(rows, "id", paging.page())
}

data Item is Row { id: Int, serial: Text, outcome: Outcome? }
Item is Json { writes_null = true }

data Details is Json { transfer: Transfer, tablets: List<Item> }

fn show_transfer(manager: Manager, edit tx: Tx, id: Int) -> Details {
  Details {
    transfer: error.found(tx.find<Transfer>(access.transfers(manager), id)),
    tablets: tx.all<Item>(
      "select * from {access.manifests(manager)} where transfer_id = {id} order by id"
    ),
  }
}

// ## Offering

// No cart could take more.
type TabletIds = List<Int> where 1 <= it.size <= placement.max_slots

// Either a whole cart goes, with its tablets in their slots, or some tablets go without theirs.
data NewTransfer is Json { to_school_id: Int, cart_id: Int? = none, tablet_ids: TabletIds? = none }

data Shipment { school_id: Int, tablets: List<Tablet> }

fn whole_cart(manager: Manager, edit tx: Tx, id: Int) -> Shipment {
  cart = carts.find(manager.user, edit tx, id)
  cart.check_not_leaving()
  inside = tx.all<Tablet>("select * from {access.tablets(manager.user)} where cart_id = {id}")
  Shipment { school_id: cart.school_id, tablets: inside }
}

fn loose_tablets(manager: Manager, edit tx: Tx, ids: TabletIds) -> Shipment {
  found = tx.all<Tablet>("select * from {access.tablets(manager.user)} where id = any({ids})")
  if found.size < Set.of(ids).size { fail error.not_found("There's no such tablet.") }
  school_id = found[0].school_id
  error.check(
    found.all(each => each.school_id == school_id),
    "The tablets are at different schools.",
  )
  Shipment { school_id, tablets: found }
}

data NewItem is Row { transfer_id: Int, tablet_id: Int }

fn create_transfer(manager: Manager, edit tx: Tx, new: NewTransfer) -> Created<Added> {
  shipment = match (new.cart_id, new.tablet_ids) {
    (some(id), none) => whole_cart(manager, edit tx, id)
    (none, some(ids)) => loose_tablets(manager, edit tx, ids)
    else => fail error.bad_request("Send either cart_id or tablet_ids.")
  }

  _ = schools.find(edit tx, new.to_school_id)
  if shipment.tablets.first_where(tablet => tablet.condition is :missing) is some(tablet) {
    fail error.conflict("Tablet {tablet.id} is missing.", code: "missing")
  }

  for tablet in shipment.tablets { tablet.check_not_leaving() }

  added = row.required(tx.execute_one<Added>("""
    insert into {access.outgoing_transfers(manager)} (from_school_id, to_school_id, cart_id, offered_by)
    values ({shipment.school_id}, {new.to_school_id}, {new.cart_id}, {manager.user.id}) returning id
    """))

  ids = shipment.tablets.map(tablet => tablet.id)
  items = ids.map(tablet_id => NewItem { transfer_id: added.id, tablet_id })
  _ = tx.insert_all(access.outgoing_items(manager), items)
  tx.execute(
    "update {access.managed_tablets(manager)} set transfer_id = {added.id} where id = any({ids})"
  )
  if new.cart_id is some(id) {
    tx.must_change(
      "update {access.managed_carts(manager)} set transfer_id = {added.id} where id = {id}"
    )
  }

  Created(added)
}

// ## Ending

fn cancel(manager: Manager, edit tx: Tx, id: Int) {
  close(edit tx, access.sent(manager, edit tx, id), :canceled)
}

fn decline(technician: Technician, edit tx: Tx, id: Int) {
  close(edit tx, access.incoming(technician, edit tx, id).pending, :declined)
}

// Records how the transfer ended, and frees its cart and tablets for another.
pub fn close(edit tx: Tx, pending: Pending, status: Status) {
  tx.execute(access.free_tablets(pending))
  tx.execute(access.free_cart(pending))
  tx.must_change(access.decide(pending, status))
}
