// These find every route by themselves, including any that's added later.
import json
import server/access_test { Customer }
import server/request_search
import server/scenarios
import server/two_worlds
import ./district {
  Buyer, Site, accept_cart, add_app, add_cart, add_site, add_student, add_tablet, admin, check_in,
  configure, created, lend, mark, offer_cart, offer_tablets, purchase, send_cart, set_apps,
  test_keys, with_distinct_ids, with_server,
}

with scenarios, Keys, keys.KeyChecks = test_keys()

test "the receiving school can't tell whether students used a tablet, how many or who" {
  set_time_limit(20m)
  two_worlds.run(with_server, worlds => {
    (lincoln, maple) = (add_site("LIN"), add_site("MAP"))
    (cart, spare) = (add_cart(maple.classroom, 3), add_cart(lincoln.classroom, 4))
    (returned, lost) = (add_tablet(cart, "A"), add_tablet(spare, "E"))
    (arrived, swapped, offered) =
      (add_tablet(spare, "B"), add_tablet(spare, "C"), add_tablet(spare, "D"))
    (ann, bo) = (add_student(lincoln.classroom, "Ann"), add_student(lincoln.classroom, "Bo"))
    (cy, di) = (add_student(maple.classroom, "Cy"), add_student(maple.classroom, "Di"))

    // Maple's cart spends a year at Lincoln. Even Maple's own use of it before that is hidden.
    outsiders = [maple.technician, maple.teacher]
    _ = worlds.secretly(owner: admin(), outsiders, () => hand_out(returned, [cy, di]))
    send_cart(cart, lincoln, lincoln.classroom)
    _ = worlds.secretly_either(
      owner: admin(),
      outsiders,
      () => {
        _ = (hand_out(arrived, [ann]), hand_out(swapped, [ann]), hand_out(lost, [ann, bo]))
        hand_out(returned, [ann, bo, ann])
      },
      () => {
        _ = (hand_out(arrived, [ann, bo]), hand_out(swapped, [bo]))
        hand_out(offered, [bo, ann])
      },
    )

    send_cart(cart, maple, maple.classroom)
    loose = created(offer_tablets(admin(), [arrived, swapped, lost], maple.id))
    expect check_in(maple.technician, loose, "cart_id", cart, damaged: [swapped], missing: [lost])
        .status()
      == 200
    pending = created(offer_tablets(admin(), [offered], maple.id))

    // What Maple records afterward mustn't be numbered after what's hidden.
    for student in [cy, di] {
      _ = maple.teacher.put("/tablets/{returned}/students/{student}", "")
    }

    layer = `{"settings":{"owner":"student 1"}}`
    _ = maple.technician.put("/schools/{maple.id}/settings", layer)
    _ = maple.technician.put("/classrooms/{maple.classroom}/settings", layer)
    _ = maple.technician.put(
      "/classrooms/{maple.classroom}/needs",
      `{"app_ids":[],"settings":["owner"],"student":true}`,
    )
    math = add_app("Math")
    own = created(maple.technician.post("/licenses", purchase(math, :device(arrived), 1)))
    _ = maple.technician.delete("/tablets/{arrived}/licenses/{own}")
    local = created(maple.technician.post("/licenses", purchase(math, :school(maple.id), 1)))
    _ = maple.technician.put("/tablets/{returned}/licenses/{local}", "")
    _ = maple.technician.delete("/tablets/{returned}/licenses/{local}")
    _ = maple.technician.put("/tablets/{returned}/licenses/{local}", "")
    outgoing = created(offer_tablets(maple.technician, [returned], lincoln.id))
    _ = maple.technician.post("/transfers/{outgoing}/cancel", "")
    preview = "/transfers/{pending}/preview?cart_id={add_cart(maple.classroom, 1)}"
    worlds.also_get([
      preview,
      "{preview}&damaged_ids={offered}",
      "{preview}&missing_ids={offered}",
      "/tablets/{returned}/students?limit=1",
    ])
  })
}

// Assigns the tablet to each student in turn, and notes the last one in its local settings.
fn hand_out(tablet: Int, students: [Int]) -> scenarios.Reply {
  for i, student in students {
    if i > 0 {
      expect admin().delete("/tablets/{tablet}/students/{students[i - 1]}").status() == 204
    }

    lend(tablet, student)
    configure("/tablets/{tablet}/settings/local", "\{\"owner\":\"student {student}\"}")
  }

  admin().get("/tablets/{tablet}/students")
}

test "a school can't tell what another has bought" {
  set_time_limit(20m)
  two_worlds.run(with_server, worlds => {
    (lincoln, maple) = (add_site("LIN"), add_site("MAP"))
    (math, art) = (add_app("Math"), add_app("Art"))
    (ours, theirs) = (add_cart(lincoln.classroom, 1), add_tablet(add_cart(maple.classroom, 1), "B"))
    buyers = [Buyer.school(maple.id), :device(theirs)]
    _ = worlds.secretly_either(
      owner: maple.technician,
      outsiders: [lincoln.technician, lincoln.teacher],
      () => buy_for_each(maple.technician, math, buyers),
      () => buy_for_each(maple.technician, art, buyers),
    )

    // Several fields have to agree in these, so the test wouldn't make them up by itself.
    for buyer in buyers {
      _ = lincoln.technician.post("/licenses", purchase(math, buyer, 1))
    }

    // These give every route something to work on. Maple's licenses have the first ids.
    (tom, tablet) = (lincoln.technician, add_tablet(ours, "A"))
    own = created(tom.post("/licenses", purchase(math, :school(lincoln.id), 1)))
    set_apps(lincoln.classroom, [math, art])
    _ = tom.put("/tablets/{tablet}/licenses/{own}", "")
    _ = tom.put("/tablets/{tablet}/settings/local", `{"settings":{}}`)
    for id in 1..=buyers.size { _ = tom.delete("/licenses/{id}") }
    _ = tom.delete("/licenses/{created(tom.post("/licenses", purchase(art, :device(tablet), 1)))}")
  })
}

fn buy_for_each(technician: scenarios.TestClient, app_id: Int, buyers: [Buyer]) -> scenarios.Reply {
  for buyer in buyers {
    _ = created(technician.post("/licenses", purchase(app_id, buyer, 1)))
  }

  technician.get("/licenses")
}

// The catalog is the district's, so it's there before either school.
const app = 1
const unused_app = 2

// The access test tells whose a record is by its id, so it would mix up two that had the same one.
fn with_catalog(scene: fn()) {
  with_distinct_ids(() => {
    expect add_app("Math") == app and add_app("Art") == unused_app
    scene()
  })
}

const admin_routes: List<Text> = [
  "POST /accounts",
  "POST /accounts/:id/token",
  "DELETE /accounts/:id/token",
  "POST /schools",
  "POST /apps",
  "PUT /settings",
  "PUT /tablets/:id/settings/device",
  "DELETE /tablets/:id",
]

// The technician sends what they can, since the tests copy only the school's own requests.
fn set_up_school(name: Str) -> Customer {
  site = add_site(name.upper_ascii())
  (tom, room) = (site.technician, site.classroom)
  new_cart = json.object().put("classroom_id", room).put("slots", 30).finish()
  carts = List.filled_by(3, _ => created(tom.post("/carts", new_cart)))
  (cart, spare, leaving) = (carts[0], carts[1], carts[2])
  tablet = add_tablet(cart, "{name}-a", by: tom)
  student = add_student(room, "{name} student")
  license = created(tom.post("/licenses", purchase(app, :school(site.id), 2)))
  unused = purchase(unused_app, :school(site.id), 1)
  _ = tom.delete("/licenses/{created(tom.post("/licenses", unused))}")
  _ = tom.post("/licenses", unused)
  needs = json.object().put("app_ids", [app]).put("settings", [name]).finish()
  _ = tom.put("/classrooms/{room}/needs", needs)
  for condition in ["damaged", "missing"] { _ = mark(tom, tablet, condition) }
  _ = mark(tom, tablet, "working", cart)
  _ = mark(tom, add_tablet(cart, "{name}-e", by: tom), "missing")
  _ = tom.put("/tablets/{tablet}/licenses/{license}", "")
  _ = tom.delete("/tablets/{tablet}/licenses/{license}")
  _ = tom.put("/tablets/{tablet}/licenses/{license}", "")
  _ = tom.put("/tablets/{tablet}/students/{student}", "")
  _ = tom.delete("/tablets/{tablet}/students/{student}")
  _ = tom.put("/tablets/{tablet}/students/{student}", "")
  for path in [
    "/schools/{site.id}/settings",
    "/classrooms/{room}/settings",
    "/tablets/{tablet}/settings/local",
  ] {
    _ = tom.put(path, json.object().object("settings", json.object().put("wifi", name)).finish())
  }

  _ = accept_cart(tom, created(offer_cart(tom, leaving, site.id)), room)
  _ = tom.post("/transfers/{created(offer_cart(tom, leaving, site.id))}/decline", "")
  (cracked, short) =
    (add_tablet(leaving, "{name}-d", by: tom), add_tablet(leaving, "{name}-f", by: tom))
  query = "classroom_id={room}&damaged_ids={cracked}&missing_ids={short}"
  _ = tom.get("/transfers/{created(offer_cart(tom, leaving, site.id))}/preview?{query}")
  pending = created(offer_tablets(tom, [add_tablet(cart, "{name}-b", by: tom)], site.id))
  _ = tom.post("/licenses", purchase(app, :device(add_tablet(spare, "{name}-c", by: tom)), 1))
  _ = tom.get("/transfers/{pending}/preview?cart_id={spare}")
  _ = admin().post("/accounts", json.object().put("name", "deputy").put("role", "admin").finish())
  Customer {
    people: [tom, site.teacher],
    staff: [admin()],
    staff_only: admin_routes,
    refused: [
      (
        site.teacher,
        "POST PUT PATCH DELETE /* except /tablets/:id/students/:student_id /tablets/:id/condition",
      ),
    ],
  }
}

test "each route keeps schools apart" {
  set_time_limit(20m)
  access_test.run(with_catalog, set_up_school, [
    :shared("GET /schools"),
    :shared("GET /apps"),
    :shared("GET /settings"),
    :shared_input("POST /transfers", "to_school_id"),
  ])
}

// A search takes half a minute, so all 128 would take over an hour.
type FewSeeds = request_search.Seed where it < 4

test "no sequence of requests breaks one of the database's rules" (seed: FewSeeds) {
  set_time_limit(20m)

  // The search would go on for minutes to make these save something. No admin takes part, and the
  // other two only work once for the same ids. model.tests generates acceptances instead.
  var except = admin_routes.map(route => route[..])
  except.extend(["POST /licenses", "POST /transfers/:id/accept"])
  request_search.run(with_catalog, seed, set_up_school, except, requests: 100)
}
