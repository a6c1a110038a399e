// The newer migrations, run on rows that an older build left.
import keys
import sql
import server/db { Schema }
import server/scenarios
import server/test_db
import ./database
import ./district {
  add_cart, add_tablet, admin, held, ids_at, lend, mark, refusal, set_apps, test_keys, users_of,
}
import ./main

with scenarios, Keys, keys.KeyChecks = test_keys()

const steps_before_conditions = 24

// Tablet A is in an accepted transfer, a declined one and a pending one.
const old_rows: List<Sql> = [
  "insert into school (code, name) values ('LIN', 'Lincoln')",
  "insert into account (name, role, school_id) values ('Tom', 'technician', 1)",
  "insert into classroom (school_id, code) values (1, '101')",
  "insert into cart (school_id, classroom_id, slots) values (1, 1, 1)",
  "insert into transfer (from_school_id, to_school_id, offered_by) select 1, 1, 2 from generate_series(1, 3)",
  "insert into tablet (serial, name, school_id, cart_id, slot, transfer_id) values ('A', 'LIN-101-C1-01', 1, 1, 1, 3)",
  "insert into transfer_item select id, 1 from transfer",
  "update transfer set status = 'accepted', decided_by = 2 where id = 1",
  "update transfer set status = 'declined', decided_by = 2 where id = 2",
]

test "tablets from before there were conditions are working, and their acceptances show that they arrived" {
  test_db.run(
    main.main,
    database.Migrations.steps[..steps_before_conditions],
    inserts: old_rows,
    () => {
      expect ids_at(admin().get("/tablets?condition=working"), "items") == [1]
      expect mark(admin(), 1, "damaged").status() == 204
      expect [1, 2, 3].map(id => admin().get("/transfers/{id}").json_at("tablets.0.outcome"))
        == [`"arrived"`, "null", "null"]
    },
  )
}

const steps_before_twins = 34

const old_names: List<Sql> = [
  "insert into school (code, name) values ('LIN', ' ')",
  "insert into account (name, role) values (' ', 'admin')",
  "insert into classroom (school_id, code) values (1, '101')",
  "insert into student (name, school_id, classroom_id) values ('  ', 1, 1)",
  "insert into app (name) values ('Math'), ('math'), (' '), ('  ')",
  "insert into license (app_id, owner, purchased) select id, 'district', 1 from app order by id",
]

test "twin apps and blank names from before they were refused are still listed and used" {
  test_db.run(
    main.main,
    database.Migrations.steps[..steps_before_twins],
    inserts: old_names,
    () => {
      expect admin().get("/apps").json_at("items")
        == `[{"id":1,"name":"Math"},{"id":2,"name":"math"},{"id":3,"name":" "},{"id":4,"name":"  "}]`
      expect admin().get("/schools").text_at("items.0.name") == " "
      expect admin().get("/accounts").text_at("items.1.name") == " "
      expect admin().get("/students").text_at("items.0.name") == "  "

      cart = add_cart(1, 1)
      tablet = add_tablet(cart, "A")
      set_apps(1, [1, 2, 3, 4])
      expect admin().post("/carts/{cart}/assign-licenses", "").status() == 200
      expect held(tablet) == [1, 2, 3, 4]
      lend(tablet, 1)
      expect users_of(admin(), tablet) == ["  "]

      for twin in [`{"name":"MATH"}`, `{"name":"Math"}`, `{"name":"math"}`] {
        reply = admin().post("/apps", twin)
        expect reply.status() == 409 and refusal(reply) == "409 name_taken"
      }
    },
  )
}
