// These find every route by themselves, including any that's added later.
import json
import server/access_test { Customer }
import server/request_search
import server/scenarios
import server/two_worlds
import ./district {
  accept_cart, add_app, add_cart, add_site, add_student, add_tablet, admin, buy, configure, created,
  lend, offer_cart, purchase, offer_tablets, set_apps, test_keys, with_server,
}

with scenarios, Keys, keys.KeyChecks = test_keys()

test "the receiving school can't tell who used a tablet before it arrived" {
  set_time_limit(10m)
  two_worlds.run(with_server, worlds => {
    (lincoln, maple) = (add_site("LIN"), add_site("MAP"))
    cart = add_cart(lincoln.classroom, 2)
    (arrived, offered) = (add_tablet(cart, "A"), add_tablet(add_cart(lincoln.classroom, 1), "B"))
    (ann, bo) = (add_student(lincoln.classroom, "Ann"), add_student(lincoln.classroom, "Bo"))
    _ = worlds.secretly_either(
      owner: lincoln.technician,
      outsiders: [maple.technician, maple.teacher],
      () => hand_out(lincoln.technician, [arrived, offered], ann),
      () => hand_out(lincoln.technician, [arrived, offered], bo),
    )

    _ = accept_cart(maple.technician, created(offer_cart(admin(), cart, maple.id)), maple.classroom)
    pending = created(offer_tablets(admin(), [offered], maple.id))
    layer = `{"settings":{"owner":"student 1"}}`
    _ = maple.technician.put("/schools/{maple.id}/settings", layer)
    _ = maple.technician.put("/classrooms/{maple.classroom}/settings", layer)
    _ = maple.technician.put(
      "/classrooms/{maple.classroom}/needs",
      `{"app_ids":[],"settings":["owner"],"student":true}`,
    )
    _ = maple.technician.post("/licenses", purchase(add_app("Math"), :device(arrived), 1))
    worlds.also_get(["/transfers/{pending}/preview?cart_id={cart}"])
  })
}

// Assigns the tablets to a student, and also notes that in their local settings.
fn hand_out(technician: scenarios.TestClient, ids: [Int], student: Int) -> scenarios.Reply {
  for id in ids {
    note =
      json.object().object("settings", json.object().put("owner", "student {student}")).finish()
    expect technician.put("/tablets/{id}/settings/local", note).status() == 204
    expect technician.put("/tablets/{id}/students/{student}", "").status() == 204
  }

  technician.get("/tablets/{ids[0]}/students")
}

// The catalog is the district's, so it's there before either school.
const app = 1

fn with_catalog(scene: fn()) {
  with_server(() => {
    expect add_app("Math") == app
    scene()
  })
}

fn set_up_school(name: Str) -> Customer {
  site = add_site(name.upper_ascii())
  (tom, room) = (site.technician, site.classroom)
  (cart, spare, leaving) = (add_cart(room, 30), add_cart(room, 30), add_cart(room, 1))
  tablet = add_tablet(cart, "A{site.id}")
  student = add_student(room, "{name} student")
  license = buy(app, :school(site.id), 2)
  set_apps(room, [app])
  _ = tom.put("/tablets/{tablet}/licenses/{license}", "")
  _ = tom.put("/tablets/{tablet}/students/{student}", "")
  for path in [
    "/schools/{site.id}/settings",
    "/classrooms/{room}/settings",
    "/tablets/{tablet}/settings/local",
  ] {
    _ = tom.put(path, json.object().object("settings", json.object().put("wifi", name)).finish())
  }

  _ = accept_cart(tom, created(offer_cart(tom, leaving, site.id)), room)
  _ = tom.get("/transfers/{created(offer_cart(tom, leaving, site.id))}/preview?classroom_id={room}")
  _ = tom.post("/licenses", purchase(app, :device(add_tablet(spare, "D{site.id}")), 1))
  _ = tom.post("/tablets", json.object().put("serial", "E{site.id}").put("cart_id", spare).finish())
  pending = created(offer_tablets(tom, [add_tablet(cart, "B{site.id}")], site.id))
  _ = tom.get("/transfers/{pending}/preview?cart_id={spare}")
  Customer {
    people: [tom, site.teacher],
    staff: [admin()],
    staff_only: [
      "POST /accounts/*",
      "DELETE /accounts/*",
      "POST /schools",
      "POST /apps",
      "PUT /settings",
      "PUT /tablets/:id/settings/device",
      "DELETE /tablets/:id",
    ],
    refused: [(site.teacher, "POST PUT PATCH DELETE /* except /tablets/:id/students/:student_id")],
  }
}

test "each route keeps schools apart" {
  set_time_limit(10m)
  access_test.run(with_catalog, set_up_school, [
    :shared("GET /schools"),
    :shared("GET /apps"),
    :shared("GET /settings"),
    :shared_input("POST /transfers", "to_school_id"),
  ])
}

test "no sequence of requests breaks one of the database's rules" (seed: request_search.Seed) {
  set_time_limit(10m)
  request_search.run(with_catalog, seed, set_up_school, requests: 200)
}
