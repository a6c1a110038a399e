// Helpers that set up a district through the real server's routes.
import json
import keys { FakeKeys }
import sql
import server/db { Schema }
import server/scenarios { Reply, TestClient, as_user }
import server/test_db
import ./access { Role }
import ./database
import ./main

const admin_token: Str = "the admin's token for tests"

// The test database accepts any client, so its password is empty.
pub fn test_keys() -> FakeKeys {
  FakeKeys.with_keys([("DATABASE_URL", "".bytes), ("ADMIN_TOKEN", admin_token.bytes)])
}

pub fn with_server(scene: fn()) { test_db.run(main.main, database.Migrations.steps, scene) }

// Like `with_server`, but no two tables have an id in common.
pub fn with_distinct_ids(scene: fn()) {
  spread: Sql = """
    select setval('school_id_seq', 1000), setval('account_id_seq', 2000),
      setval('classroom_id_seq', 3000), setval('cart_id_seq', 4000), setval('tablet_id_seq', 5000),
      setval('license_id_seq', 6000), setval('student_id_seq', 7000), setval('transfer_id_seq', 8000)
    """
  test_db.run(main.main, database.Migrations.steps, inserts: [spread], scene)
}

pub fn with_token(name: Str, token: Str) -> TestClient {
  as_user(name).with_header("authorization", "Bearer {token}")
}

pub fn admin() -> TestClient { with_token("admin", admin_token) }

// Returns a refusal's status and code, as in "409 code_taken".
pub fn refusal(reply: Reply) -> Text { "{reply.status()} {reply.text_at("code")}" }

pub fn created(reply: Reply) -> Int {
  expect reply.status() == 201
  reply.int_at("id")
}

pub fn add_school(code: Str) -> Int {
  created(admin().post("/schools", json.object().put("code", code).put("name", code).finish()))
}

pub data Person { id: Int, client: TestClient }

pub fn add_person(name: Str, role: Role, school_id: Int) -> Person {
  body = json.object().put("name", name).put("role", role).put("school_id", school_id).finish()
  id = created(admin().post("/accounts", body))
  Person { id, client: with_token(name, admin().post("/accounts/{id}/token", "").text_at("token")) }
}

// Returns a body with one field, such as {"cart_id":3}.
pub fn with_id(field: Str, id: Int) -> Text { json.object().put(field, id).finish() }

// A school with a technician, and a teacher who has its room 101.
pub data Site {
  id: Int,
  technician: TestClient,
  technician_id: Int,
  teacher: TestClient,
  teacher_id: Int,
  classroom: Int,
}

pub fn add_site(code: Str) -> Site {
  id = add_school(code)
  technician = add_person("{code} technician", :technician, id)
  teacher = add_person("{code} teacher", :teacher, id)
  classroom = created(technician.client.post("/classrooms", new_classroom(id, "101")))
  taught =
    technician.client.put("/classrooms/{classroom}/teacher", with_id("teacher_id", teacher.id))
  expect taught.status() == 204
  Site {
    id,
    technician: technician.client,
    technician_id: technician.id,
    teacher: teacher.client,
    teacher_id: teacher.id,
    classroom,
  }
}

fn new_classroom(school_id: Int, code: Str) -> Text {
  json.object().put("school_id", school_id).put("code", code).finish()
}

pub fn add_classroom(site: Site, code: Str) -> Int {
  created(site.technician.post("/classrooms", new_classroom(site.id, code)))
}

pub fn post_app(name: Str) -> Reply {
  admin().post("/apps", json.object().put("name", name).finish())
}

pub fn add_app(name: Str) -> Int { created(post_app(name)) }

pub fn set_apps(classroom: Int, app_ids: [Int]) {
  body = json.object().put("app_ids", app_ids).finish()
  expect admin().put("/classrooms/{classroom}/needs", body).status() == 204
}

pub fn add_cart(classroom: Int, slots: Int) -> Int {
  body = json.object().put("classroom_id", classroom).put("slots", slots).finish()
  created(admin().post("/carts", body))
}

pub fn post_tablet(client: TestClient, cart: Int, serial: Str, slot: Int? = none) -> Reply {
  var body = json.object().put("serial", serial).put("cart_id", cart)
  if slot is some(chosen) { body = body.put("slot", chosen) }
  client.post("/tablets", body.finish())
}

pub fn add_tablet(cart: Int, serial: Str, by: TestClient = admin()) -> Int {
  created(post_tablet(by, cart, serial))
}

pub fn mark(client: TestClient, tablet: Int, condition: Str, cart: Int? = none) -> Reply {
  body = json.object().put("condition", condition).put("cart_id", cart).finish()
  client.put("/tablets/{tablet}/condition", body)
}

pub type Buyer = district | school(Int) | device(Int)

pub fn purchase(app: Int, buyer: Buyer, seats: Int) -> Text {
  body = json.object().put("app_id", app).put("purchased", seats)
  match buyer {
    :district => body.put("owner", "district").finish()
    :school(id) => body.put("owner", "school").put("school_id", id).finish()
    :device(id) => body.put("owner", "device").put("tablet_id", id).finish()
  }
}

pub fn buy(app: Int, buyer: Buyer, seats: Int) -> Int {
  created(admin().post("/licenses", purchase(app, buyer, seats)))
}

pub fn give(client: TestClient, tablet: Int, license: Int) -> Reply {
  client.put("/tablets/{tablet}/licenses/{license}", "")
}

// Returns the id of each item in one of a reply's lists.
pub fn ids_at(reply: Reply, path: Str) -> List<Int> {
  List.filled_by(reply.int_at("{path}.size"), i => reply.int_at("{path}.{i}.id"))
}

// Returns the ids of a tablet's licenses, in the order of their apps.
pub fn held(tablet: Int) -> List<Int> { ids_at(admin().get("/tablets/{tablet}/licenses"), "items") }

pub fn add_student(classroom: Int, name: Str) -> Int {
  body = json.object().put("name", name).put("classroom_id", classroom).finish()
  created(admin().post("/students", body))
}

pub fn lend(tablet: Int, student: Int) {
  expect admin().put("/tablets/{tablet}/students/{student}", "").status() == 204
}

// Returns the students that a client is shown for a tablet, as in ["Ann (ended)", "Bo"].
pub fn users_of(client: TestClient, tablet: Int) -> List<Text> {
  listed = json.parse(client.get("/tablets/{tablet}/students").body)
  var names = List<Text>()
  for item in listed.at("items").items() {
    name = item.at("student_name").text()
    names.push(if item.at("ended_at").opt_text() is none { "{name}" } else { "{name} (ended)" })
  }

  names
}

pub fn hand_back(tablet: Int, student: Int) {
  expect admin().delete("/tablets/{tablet}/students/{student}").status() == 204
}

// Replaces the layer of settings at `path` with a JSON object.
pub fn configure(path: Str, settings: Str) {
  expect admin().put(path, "\{\"settings\":{settings}}").status() == 204
}

// Returns the settings that apply to a tablet, as in "filter=strict wifi=Lincoln".
pub fn effective(client: TestClient, tablet: Int) -> Text {
  settings =
    json.decode<Map<Text, Text>>(client.get("/tablets/{tablet}/settings").json_at("effective"))
  settings.map((key, value) => "{key}={value}").sorted().join(" ")
}

pub fn offer_cart(client: TestClient, cart: Int, to_school: Int) -> Reply {
  client.post(
    "/transfers",
    json.object().put("to_school_id", to_school).put("cart_id", cart).finish(),
  )
}

pub fn offer_tablets(client: TestClient, ids: [Int], to_school: Int) -> Reply {
  client.post(
    "/transfers",
    json.object().put("to_school_id", to_school).put("tablet_ids", ids).finish(),
  )
}

pub fn accept_cart(client: TestClient, transfer: Int, classroom: Int) -> Reply {
  client.post("/transfers/{transfer}/accept", with_id("classroom_id", classroom))
}

pub fn accept_tablets(client: TestClient, transfer: Int, cart: Int) -> Reply {
  client.post("/transfers/{transfer}/accept", with_id("cart_id", cart))
}

// Previews and then accepts, with `field` naming the place, and expects the same reply to both.
pub fn check_in(
  client: TestClient,
  transfer: Int,
  field: Str,
  place: Int,
  damaged: [Int] = [],
  missing: [Int] = [],
) -> Reply {
  lists = "damaged_ids={with_commas(damaged)}&missing_ids={with_commas(missing)}"
  previewed = client.get("/transfers/{transfer}/preview?{field}={place}&{lists}")
  body = json.object().put(field, place).put("damaged_ids", damaged).put("missing_ids", missing)
  reply = client.post("/transfers/{transfer}/accept", body.finish())
  expect reply.status() == previewed.status() and reply.body == previewed.body
  reply
}

// Offers a cart to a school, whose technician checks it into one of its classrooms.
pub fn send_cart(cart: Int, to: Site, room: Int, damaged: [Int] = [], missing: [Int] = []) {
  id = created(offer_cart(admin(), cart, to.id))
  expect check_in(to.technician, id, "classroom_id", room, damaged, missing).status() == 200
}

fn with_commas(ids: [Int]) -> Text { ids.map(id => "{id}").join(",") }

pub fn assigned(license: Int) -> Int { admin().get("/licenses/{license}").int_at("assigned") }

// Returns a line for each of a classroom's tablets, as in "B damaged, lacks repair Math".
pub fn readiness(room: Int) -> List<Text> {
  shown = admin().get("/classrooms/{room}/readiness")
  List.filled_by(shown.int_at("items.size"), i => {
    at = "items.{i}"
    var line = "{shown.text_at("{at}.tablet.serial")} {shown.text_at("{at}.tablet.condition")}, "
    line.add(if shown.json_at("{at}.is_ready") == "true" { "ready" } else { "lacks" })
    if shown.json_at("{at}.lacks.repair") == "true" { line.add(" repair") }
    for n in 0..shown.int_at("{at}.lacks.apps.size") {
      line.add(" {shown.text_at("{at}.lacks.apps.{n}.name")}")
    }

    line
  })
}

// Returns the outcome of each of a transfer's tablets, as in "damaged arrived".
pub fn outcomes(client: TestClient, transfer: Int) -> Text {
  shown = client.get("/transfers/{transfer}")
  List
    .filled_by(
      shown.int_at("tablets.size"),
      i => shown.json_at("tablets.{i}.outcome").replace(`"`, ""),
    )
    .join(" ")
}
