// Each of these writes goes around the routes, and the database has to refuse it by itself.
import keys
import sql
import server/scenarios
import server/test_db
import ./district { add_cart, add_site, add_tablet, test_keys, with_server }

with scenarios, Keys, keys.KeyChecks = test_keys()

// Returns the failure's words for the log, or "saved".
fn outcome(write: Sql) -> Text {
  with db.Pool = db.new_pool(), db.Db = test_db.of_scene() {
    _ = db.execute(db.unchecked(write)) catch e { return e.operator_message() }
    "saved"
  }
}

test "the database keeps each tablet in a slot of its own" {
  with_server(() => {
    cart = add_cart(add_site("LIN").classroom, 3)
    _ = (add_tablet(cart, "A"), add_tablet(cart, "B"))
    expect outcome("update tablet set slot = 1 where serial = 'B'").contains("one_per_slot")
    expect outcome("update tablet set slot = 4 where serial = 'B'").contains("slots_exist")
    expect outcome("update tablet set slot = 3 where serial = 'B'") == "saved"
  })
}
