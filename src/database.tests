// Each of these writes goes around the routes, and the database has to refuse it by itself.
import keys
import sql
import server/scenarios
import server/test_db
import ./access
import ./district {
  Site, accept_cart, created, offer_cart, offer_tablets, add_classroom, admin, add_app, add_cart,
  add_site, add_student, add_tablet, buy, lend, test_keys, with_server,
}

with scenarios, Keys, keys.KeyChecks = test_keys()

// Returns the failure's words for the log, or "saved".
fn outcome(write: Sql) -> Text {
  with db.Pool = db.new_pool(), db.Db = test_db.of_scene() {
    _ = db.execute(db.unchecked(write)) catch e { return e.operator_message() }
    "saved"
  }
}

// Returns a statement that makes `change` while it has `account` accept each pending transfer.
fn accepting(account: Int, change: Sql, each_outcome: Str? = "arrived") -> Sql {
  """
    with ended as (update transfer set status = 'accepted', decided_by = {account} where status = 'pending' returning id),
      checked as (update transfer_item set outcome = {each_outcome} where transfer_id in (select id from ended))
    {change}
    """
}

// Offers a tablet to a school, and returns a statement that accepts it into a new cart.
fn move_to(site: Site, tablet: Int) -> Sql {
  _ = created(offer_tablets(admin(), [tablet], site.id))
  accepting(site.technician_id, """
    update tablet set school_id = {site.id}, cart_id = {add_cart(site.classroom, 1)}, slot = 1
    where id = {tablet}
    """)
}

test "the database keeps each tablet in a slot of its own" {
  with_server(() => {
    lincoln = add_site("LIN")
    (cart, tom) = (add_cart(lincoln.classroom, 3), lincoln.technician_id)
    (_, b) = (add_tablet(cart, "A"), add_tablet(cart, "B"))
    _ = created(offer_tablets(admin(), [b], lincoln.id))
    expect outcome(accepting(tom, "update tablet set slot = 1 where id = {b}"))
      .contains("one_per_slot")
    expect outcome(accepting(tom, "update tablet set slot = 4 where id = {b}"))
      .contains("slots_exist")
    expect outcome(accepting(tom, "update tablet set slot = 3 where id = {b}")) == "saved"
  })
}

test "the database takes a slot from just the missing tablets, and keeps those at their school" {
  with_server(() => {
    (lincoln, maple) = (add_site("LIN"), add_site("MAP"))
    (here, there) = (add_cart(lincoln.classroom, 1), add_cart(maple.classroom, 1))
    offer = created(offer_tablets(admin(), [add_tablet(here, "A")], maple.id))
    halfway: List<Sql> = ["condition = 'missing'", "slot = null", "cart_id = null, slot = null"]
    for change in halfway {
      expect outcome("update tablet set {change}").contains("in_a_slot_unless_missing")
    }

    lose: Sql = "update tablet set condition = 'missing', cart_id = null, slot = null"
    find: Sql = "update tablet set condition = 'working', slot = 1"
    rule = "tablets_move_if_accepted_or_missing"
    expect outcome(lose).contains("missing_is_not_on_offer")
    expect outcome(
      accepting(maple.technician_id, "{lose}, transfer_id = null, school_id = {maple.id}")
    ).contains(rule)
    expect admin().post("/transfers/{offer}/cancel", "").status() == 204
    expect outcome(lose) == "saved"
    expect outcome("update tablet set school_id = {maple.id}").contains(rule)
    expect outcome("{find}, school_id = {maple.id}, cart_id = {there}").contains(rule)
    expect outcome("{find}, cart_id = {here}") == "saved"
  })
}

test "the database keeps licenses with their owners, and within what was purchased" {
  with_server(() => {
    (lincoln, maple, math) = (add_site("LIN"), add_site("MAP"), add_app("Math"))
    (here, there) = (add_cart(lincoln.classroom, 3), add_cart(maple.classroom, 3))
    (a, b, c) = (add_tablet(here, "A"), add_tablet(here, "B"), add_tablet(there, "C"))
    (lincolns, own) = (buy(math, :school(lincoln.id), 1), buy(math, :device(c), 1))

    expect outcome("delete from seat") == "saved"
    expect outcome("insert into seat values ({a}, {math}, {own})").contains("stay_with_owner")
    expect outcome("insert into seat values ({c}, {math}, {lincolns})").contains("stay_with_owner")
    expect outcome("insert into seat values ({a}, {math}, {lincolns})") == "saved"
    expect outcome("insert into seat values ({b}, {math}, {lincolns})").contains("are_purchased")
    expect outcome("update license set purchased = 0 where id = {lincolns}")
      .contains("are_purchased")
    expect outcome(move_to(maple, a)).contains("stay_with_owner")
  })
}

test "the database lets a tablet change schools only once its assignments are sealed, for good" {
  with_server(() => {
    (lincoln, maple) = (add_site("LIN"), add_site("MAP"))
    tablet = add_tablet(add_cart(lincoln.classroom, 1), "A")
    lend(tablet, add_student(lincoln.classroom, "Ann"))
    move = move_to(maple, tablet)

    expect outcome("update assignment set ended_at = now()") == "saved"
    expect outcome(move).contains("students_stay_behind")
    expect outcome("update assignment set is_sealed = true") == "saved"
    expect outcome("update assignment set is_sealed = false").contains("seals_are_final")
    expect outcome(move) == "saved"
  })
}

test "the database lets a tablet change schools only without its local settings" {
  with_server(() => {
    (lincoln, maple) = (add_site("LIN"), add_site("MAP"))
    tablet = add_tablet(add_cart(lincoln.classroom, 1), "A")
    move = move_to(maple, tablet)

    district.configure("/tablets/{tablet}/settings/local", `{"lock_screen":"Ann's tablet"}`)
    expect outcome(move).contains("local_settings_stay_behind")
    district.configure("/tablets/{tablet}/settings/local", `{}`)
    expect outcome(move) == "saved"
  })
}

test "the database keeps shared seats and students off a tablet that isn't working" {
  with_server(() => {
    (lincoln, math, art) = (add_site("LIN"), add_app("Math"), add_app("Art"))
    tablet = add_tablet(add_cart(lincoln.classroom, 1), "A")
    lend(tablet, add_student(lincoln.classroom, "Ann"))
    _ = buy(art, :device(tablet), 1)
    license = buy(math, each(district.Buyer.district, :school(lincoln.id)), 1)
    damage: Sql = "update tablet set condition = 'damaged'"
    give_seat: Sql = "insert into seat values ({tablet}, {math}, {license})"
    rule = "only_working_tablets_are_used"

    expect outcome(damage).contains(rule)
    expect outcome("update assignment set ended_at = now()") == "saved"
    expect outcome(give_seat) == "saved" and outcome(damage).contains(rule)
    expect outcome("delete from seat where license_id = {license}") == "saved"
    expect outcome(damage) == "saved" and outcome(give_seat).contains(rule)
    expect outcome("update assignment set ended_at = null").contains(rule)
  })
}

test "the database lets a transfer end only once" {
  with_server(() => {
    lincoln = add_site("LIN")
    _ = offer_cart(lincoln.technician, add_cart(lincoln.classroom, 1), lincoln.id)
    expect outcome("update transfer set status = 'canceled'") == "saved"
    expect outcome("update transfer set status = 'accepted', decided_by = {lincoln.technician_id}")
      .contains("transfers_end_once")
  })
}

test "the database lets a tablet move only as its own transfer is accepted" {
  with_server(() => {
    (lincoln, maple) = (add_site("LIN"), add_site("MAP"))
    (from, spare, to) =
      (add_cart(lincoln.classroom, 3), add_cart(lincoln.classroom, 2), add_cart(maple.classroom, 2))
    (a, _) = (add_tablet(from, "A"), add_tablet(from, "B"))
    _ = created(offer_tablets(admin(), [a], maple.id))
    move_both: Sql = "update tablet set school_id = {maple.id}, cart_id = {to}"
    move: Sql = "{move_both} where id = {a}"

    refused: List<Sql> = [
      "update tablet set slot = 3 where id = {a}",
      "update tablet set cart_id = {spare}",
      move,
      accepting(maple.technician_id, move_both),
    ]
    for write in refused {
      expect outcome(write).contains("tablets_move_if_accepted_or_missing")
    }

    expect outcome(accepting(maple.technician_id, move)) == "saved"
  })
}

test "the database lets a cart move only as its transfer is accepted" {
  with_server(() => {
    lincoln = add_site("LIN")
    cart = add_cart(lincoln.classroom, 1)
    move: Sql = "update cart set classroom_id = {add_classroom(lincoln, "LIB")}"
    expect outcome(move).contains("carts_move_when_accepted")
    _ = created(offer_cart(admin(), cart, lincoln.id))
    expect outcome(move).contains("carts_move_when_accepted")
    expect outcome(accepting(lincoln.technician_id, move)) == "saved"
  })
}

test "the database lets only the receiving technician accept, and only if everything arrives" {
  with_server(() => {
    (lincoln, maple) = (add_site("LIN"), add_site("MAP"))
    (from, to) = (add_cart(lincoln.classroom, 2), add_cart(maple.classroom, 2))
    (a, b) = (add_tablet(from, "A"), add_tablet(from, "B"))
    _ = created(offer_tablets(admin(), [a, b], maple.id))
    move: Sql = "update tablet set school_id = {maple.id}, cart_id = {to}"
    for other in [access.first_admin_id, lincoln.technician_id, maple.teacher_id] {
      expect outcome(accepting(other, move)).contains("receiver_accepts_all_that_arrives")
    }

    tom = maple.technician_id
    expect outcome(accepting(tom, "{move} where id = {a}"))
      .contains("receiver_accepts_all_that_arrives")
    expect outcome(accepting(tom, move)) == "saved"

    _ = created(offer_cart(admin(), from, maple.id))
    expect outcome(accepting(tom, "select 1")).contains("receiver_accepts_all_that_arrives")
  })
}

test "the database gives each accepted tablet a true outcome for good, and leaves a missing one behind" {
  with_server(() => {
    (lincoln, maple) = (add_site("LIN"), add_site("MAP"))
    tablet = add_tablet(add_cart(lincoln.classroom, 1), "A")
    _ = created(offer_tablets(admin(), [tablet], maple.id))
    (tom, rule) = (maple.technician_id, "receiver_accepts_all_that_arrives")
    move: Sql = "update tablet set school_id = {maple.id}, cart_id = {add_cart(maple.classroom, 1)}"
    lose: Sql =
      "update tablet set condition = 'missing', cart_id = null, slot = null, transfer_id = null"

    expect outcome("update transfer_item set outcome = 'arrived'").contains("set_once_accepted")
    expect outcome(accepting(tom, move, none)).contains(rule)
    for wrong in ["damaged", "missing"] {
      expect outcome(accepting(tom, move, wrong)).contains(rule)
    }

    expect outcome(accepting(tom, lose, "arrived")).contains(rule)
    expect outcome(accepting(tom, lose, "missing")) == "saved"
    expect outcome("update transfer_item set outcome = 'arrived'").contains("set_once_accepted")
  })
}

test "the database doesn't let an acceptance be reused, or a transfer begin as accepted" {
  with_server(() => {
    (lincoln, maple) = (add_site("LIN"), add_site("MAP"))
    cart = add_cart(lincoln.classroom, 1)
    tablet = add_tablet(cart, "A")
    past = created(offer_cart(admin(), add_cart(lincoln.classroom, 1), maple.id))
    expect accept_cart(maple.technician, past, maple.classroom).status() == 200

    // Either could then be moved to Maple, which has never been offered it.
    expect outcome("update tablet set transfer_id = {past} where id = {tablet}")
      .contains("tablets_join_pending_transfers")
    expect outcome("update cart set transfer_id = {past} where id = {cart}")
      .contains("carts_join_pending_transfers")

    expect outcome("""
      insert into transfer (from_school_id, to_school_id, offered_by, status)
      values ({lincoln.id}, {maple.id}, {lincoln.technician_id}, 'accepted')
      """)
      .contains("transfers_begin_pending")
  })
}
