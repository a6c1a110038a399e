// Who may see and end a transfer. These are the only ways for a school to reach another's tablets.
part of access

pub type Status = pending | accepted | declined | canceled
pub Status is Json
pub Status is Row

pub data Transfer is Json, Row {
  id: Int,
  from_school_id: Int,
  to_school_id: Int,
  cart_id: Int?,  // It's none if the tablets go without their cart.
  status: Status,
  offered_by: Int,
  offered_at: Moment,
  decided_by: Int?,
  decided_at: Moment?,
}

pub type Transfers {}

Transfers is tables.Shared {
  name = "transfer"
  fixed = ["from_school_id", "to_school_id", "cart_id"]
}

pub type TransferItems {}
TransferItems is tables.Shared { name = "transfer_item" }

pub fn transfers(manager: Manager) -> sql.Rows<Transfers> {
  id = manager.user.school_id() else return Transfers.rows().read_only()
  Transfers.rows().where_any(["from_school_id = {id}", "to_school_id = {id}"]).read_only()
}

pub fn outgoing_transfers(manager: Manager) -> Editable<Transfers> {
  id = manager.user.school_id() else return Transfers.rows()
  Transfers.rows().restrict_to("from_school_id = {id}")
}

pub fn outgoing_items(manager: Manager) -> Editable<TransferItems> {
  TransferItems.rows().restrict_to("transfer_id in (select id from {outgoing_transfers(manager)})")
}

pub data ManifestLine is Row { transfer_id: Int, id: Int, serial: Text, outcome: Outcome? }

// The tablets in each of a manager's transfers, wherever they are now.
pub fn manifests(manager: Manager) -> sql.Rows<ManifestLine> {
  """
    select transfer_item.transfer_id, tablet.id, tablet.serial, transfer_item.outcome
    from {TransferItems.rows()} join {Tablets.rows()} on tablet.id = transfer_item.tablet_id
    where transfer_item.transfer_id in (select id from {transfers(manager)})
    """
}

// ## Ending a transfer

// A transfer that hasn't ended, and someone who may end it.
pub check Pending { pub readonly transfer: Transfer, by: Int }

// A pending transfer, in the hands of the receiving school's technician.
pub check Incoming { pub readonly pending: Pending }

fn pending(take transfer: Transfer, by: User) -> Pending {
  if transfer.status is not :pending {
    fail error.conflict("The transfer has been {transfer.status}.", code: "not_pending")
  }

  Pending { transfer, by: by.id }
}

pub fn sent(manager: Manager, edit tx: Tx, id: Int) -> Pending {
  transfer = error.found(tx.find<Transfer>(transfers(manager), id))
  if manager.user.school_id() is some(school_id) and school_id != transfer.from_school_id {
    fail error.forbidden("Only the sending school can do this.")
  }

  pending(transfer, manager.user)
}

pub fn incoming(technician: Technician, edit tx: Tx, id: Int) -> Incoming {
  claim if succeeds {
    result.pending.transfer.status is :pending
      and technician.manager.user.school_id() == some(result.pending.transfer.to_school_id)
  }

  user = technician.manager.user
  transfer = error.found(tx.find<Transfer>(transfers(technician.manager), id))
  if user.school_id() != transfer.to_school_id {
    fail error.forbidden("Only the receiving school can do this.")
  }

  Incoming { pending: pending(transfer, user) }
}

pub fn free_tablets(held: Pending) -> sql.Statement {
  "update {Tablets.rows()} set transfer_id = null where transfer_id = {held.transfer.id}"
}

pub fn free_cart(held: Pending) -> sql.Statement {
  "update {Carts.rows()} set transfer_id = null where transfer_id = {held.transfer.id}"
}

pub fn decide(held: Pending, status: Status) -> sql.Statement {
  """
    update {Transfers.rows()} set status = {status}, decided_by = {held.by}, decided_at = now()
    where id = {held.transfer.id}
    """
}

// ## Receiving
// The receiver gets narrow rows and whole statements, so that it can't read what the sender has
// recorded about the tablets.

pub fn Incoming.changes_school(self) -> Bool {
  @pending.transfer.from_school_id != @pending.transfer.to_school_id
}

fn Incoming.tablets(self) -> Editable<Tablets> {
  Tablets.rows().where("transfer_id = {@pending.transfer.id}")
}

pub data IncomingTablet is Row {
  id: Int,
  serial: Text,
  cart_id: Int,
  slot: Slot,
  condition: Condition,
}

// This is all of them, since a constraint keeps a tablet in its slot while it's on offer.
pub fn incoming_tablets(offer: Incoming) -> sql.Rows<IncomingTablet> {
  """
    select id, serial, cart_id, slot, condition from {offer.tablets()}
    where cart_id is not null and slot is not null
    """
}

pub fn incoming_holdings(offer: Incoming) -> sql.Rows<Holding> {
  holdings_of(offer.tablets().read_only())
}

pub fn incoming_seats(offer: Incoming) -> Editable<Seats> {
  Seats.rows().restrict_to("tablet_id in (select id from {offer.tablets()})")
}

// These stay at the sending school. They're no longer on offer, so the other statements skip them.
pub fn leave_missing(offer: Incoming, tablet_ids: [Int]) -> sql.Statement {
  mark_missing(offer.tablets().where("id = any({tablet_ids})"))
}

pub fn clear_local_settings(offer: Incoming) -> sql.Statement {
  "update {offer.tablets()} set local_settings = '\{}'"
}

// It changes nothing if the tablets come without their cart.
pub fn move_cart(offer: Incoming, classroom_id: Int) -> sql.Statement {
  transfer = offer.pending.transfer
  """
    update {Carts.rows()} set school_id = {transfer.to_school_id}, classroom_id = {classroom_id}
    where transfer_id = {transfer.id}
    """
}

pub fn move_tablet(
  offer: Incoming,
  id: Int,
  cart_id: Int,
  slot: Slot,
  name: Str,
  condition: Condition,
) -> sql.Statement {
  """
    update {offer.tablets()}
    set school_id = {offer.pending.transfer.to_school_id}, cart_id = {cart_id}, slot = {slot},
      name = {name}, condition = {condition}
    where id = {id}
    """
}

// The tablets have to have their new conditions by now.
pub fn record_outcomes(offer: Incoming) -> sql.Statement {
  """
    update {TransferItems.rows()}
    set outcome = (
      select case tablet.condition when 'working' then 'arrived' else tablet.condition end
      from {Tablets.rows()} where tablet.id = transfer_item.tablet_id)
    where transfer_id = {offer.pending.transfer.id}
    """
}
