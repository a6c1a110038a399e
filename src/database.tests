// Each of these writes goes around the routes, and the database has to refuse it by itself.
import keys
import sql
import server/scenarios
import server/test_db
import ./district {
  add_app, add_cart, add_site, add_student, add_tablet, buy, lend, test_keys, with_server,
}

with scenarios, Keys, keys.KeyChecks = test_keys()

// Returns the failure's words for the log, or "saved".
fn outcome(write: Sql) -> Text {
  with db.Pool = db.new_pool(), db.Db = test_db.of_scene() {
    _ = db.execute(db.unchecked(write)) catch e { return e.operator_message() }
    "saved"
  }
}

test "the database keeps each tablet in a slot of its own" {
  with_server(() => {
    cart = add_cart(add_site("LIN").classroom, 3)
    _ = (add_tablet(cart, "A"), add_tablet(cart, "B"))
    expect outcome("update tablet set slot = 1 where serial = 'B'").contains("one_per_slot")
    expect outcome("update tablet set slot = 4 where serial = 'B'").contains("slots_exist")
    expect outcome("update tablet set slot = 3 where serial = 'B'") == "saved"
  })
}

test "the database keeps licenses with their owners, and within what was purchased" {
  with_server(() => {
    (lincoln, maple, math) = (add_site("LIN"), add_site("MAP"), add_app("Math"))
    (here, there) = (add_cart(lincoln.classroom, 3), add_cart(maple.classroom, 3))
    (a, b, c) = (add_tablet(here, "A"), add_tablet(here, "B"), add_tablet(there, "C"))
    (lincolns, own) = (buy(math, :school(lincoln.id), 1), buy(math, :device(c), 1))

    expect outcome("delete from seat") == "saved"
    expect outcome("insert into seat values ({a}, {math}, {own})").contains("stay_with_owner")
    expect outcome("insert into seat values ({c}, {math}, {lincolns})").contains("stay_with_owner")
    expect outcome("insert into seat values ({a}, {math}, {lincolns})") == "saved"
    expect outcome("insert into seat values ({b}, {math}, {lincolns})").contains("are_purchased")
    expect outcome("update license set purchased = 0 where id = {lincolns}")
      .contains("are_purchased")
    expect outcome("""
      update tablet set school_id = {maple.id}, cart_id = {there}, slot = 2 where id = {a}
      """)
      .contains("stay_with_owner")
  })
}

test "the database lets a tablet change schools only once its assignments are sealed, for good" {
  with_server(() => {
    (lincoln, maple) = (add_site("LIN"), add_site("MAP"))
    lend(add_tablet(add_cart(lincoln.classroom, 1), "A"), add_student(lincoln.classroom, "Ann"))
    move: Sql = "update tablet set school_id = {maple.id}, cart_id = {add_cart(maple.classroom, 1)}"

    expect outcome("update assignment set ended_at = now()") == "saved"
    expect outcome(move).contains("students_stay_behind")
    expect outcome("update assignment set is_sealed = true") == "saved"
    expect outcome("update assignment set is_sealed = false").contains("seals_are_final")
    expect outcome(move) == "saved"
  })
}

test "the database lets a tablet change schools only without its local settings" {
  with_server(() => {
    (lincoln, maple) = (add_site("LIN"), add_site("MAP"))
    tablet = add_tablet(add_cart(lincoln.classroom, 1), "A")
    move: Sql = "update tablet set school_id = {maple.id}, cart_id = {add_cart(maple.classroom, 1)}"

    district.configure("/tablets/{tablet}/settings/local", `{"lock_screen":"Ann's tablet"}`)
    expect outcome(move).contains("local_settings_stay_behind")
    district.configure("/tablets/{tablet}/settings/local", `{}`)
    expect outcome(move) == "saved"
  })
}

test "the database lets a transfer end only once" {
  with_server(() => {
    lincoln = add_site("LIN")
    _ = district.offer_cart(lincoln.technician, add_cart(lincoln.classroom, 1), lincoln.id)
    expect outcome("update transfer set status = 'canceled'") == "saved"
    expect outcome("update transfer set status = 'accepted'").contains("transfers_end_once")
  })
}
