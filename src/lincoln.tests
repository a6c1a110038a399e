// The district that the tests of damaged and missing tablets start from.
import server/scenarios { Reply, TestClient }
import ./district {
  Site, add_app, add_cart, add_classroom, add_site, add_student, add_tablet, admin, buy, held,
  ids_at, lend, set_apps,
}

// Lincoln's room 101 and Maple's room 204 both need Math and Art. Cart 1, in room 101, is full with
// tablets A to D. They hold Lincoln's four seats for Math, and A to C hold the district's three for
// Art. Maple has two free seats for Math. Ann has B.
pub data Start {
  lincoln: Site,
  maple: Site,
  room_204: Int,
  math: Int,
  art: Int,
  lincolns_math: Int,
  maples_math: Int,
  districts_art: Int,
  cart: Int,
  a: Int,
  b: Int,
  c: Int,
  d: Int,
  ann: Int,
}

pub fn set_up() -> Start {
  (lincoln, maple, math, art) = (add_site("LIN"), add_site("MAP"), add_app("Math"), add_app("Art"))
  cart = add_cart(lincoln.classroom, 4)
  start = Start {
    lincoln,
    maple,
    room_204: add_classroom(maple, "204"),
    math,
    art,
    lincolns_math: buy(math, :school(lincoln.id), 4),
    maples_math: buy(math, :school(maple.id), 2),
    districts_art: buy(art, :district, 3),
    cart,
    a: add_tablet(cart, "A"),
    b: add_tablet(cart, "B"),
    c: add_tablet(cart, "C"),
    d: add_tablet(cart, "D"),
    ann: add_student(lincoln.classroom, "Ann"),
  }

  for room in [lincoln.classroom, start.room_204] { set_apps(room, [math, art]) }
  expect admin().post("/carts/{cart}/assign-licenses", "").int_at("assigned") == 7
  lend(start.b, start.ann)
  start
}

pub fn assigned(license: Int) -> Int { admin().get("/licenses/{license}").int_at("assigned") }

// Returns a line for each of a classroom's tablets, as in "B damaged, lacks repair Math".
pub fn readiness(room: Int) -> List<Text> {
  shown = admin().get("/classrooms/{room}/readiness")
  List.filled_by(shown.int_at("items.size"), i => {
    at = "items.{i}"
    var line = "{shown.text_at("{at}.tablet.serial")} {shown.text_at("{at}.tablet.condition")}, "
    line.add(if shown.json_at("{at}.is_ready") == "true" { "ready" } else { "lacks" })
    if shown.json_at("{at}.lacks.repair") == "true" { line.add(" repair") }
    for n in 0..shown.int_at("{at}.lacks.apps.size") {
      line.add(" {shown.text_at("{at}.lacks.apps.{n}.name")}")
    }

    line
  })
}

// Returns the outcome of each of a transfer's tablets, as in "damaged arrived".
pub fn outcomes(client: TestClient, transfer: Int) -> Text {
  shown = client.get("/transfers/{transfer}")
  List
    .filled_by(
      shown.int_at("tablets.size"),
      i => shown.json_at("tablets.{i}.outcome").replace(`"`, ""),
    )
    .join(" ")
}
