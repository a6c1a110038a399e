// Districts that several files of tests start from.
import ./district {
  Site, add_app, add_cart, add_classroom, add_site, add_student, add_tablet, admin, buy, lend,
  set_apps,
}

// Lincoln's room 101 and Maple's room 204 both need Math and Art. Cart 1, in room 101, is full with
// tablets A to D. They hold Lincoln's four seats for Math, and A to C hold the district's three for
// Art. Maple has two free seats for Math. Ann, Bo and Cy are in room 101, and Ann has B.
pub data FullCart {
  lincoln: Site,
  maple: Site,
  room_204: Int,
  math: Int,
  art: Int,
  lincolns_math: Int,
  maples_math: Int,
  districts_art: Int,
  cart: Int,
  a: Int,
  b: Int,
  c: Int,
  d: Int,
  ann: Int,
  bo: Int,
  cy: Int,
}

pub fn full_cart() -> FullCart {
  (lincoln, maple, math, art) = (add_site("LIN"), add_site("MAP"), add_app("Math"), add_app("Art"))
  cart = add_cart(lincoln.classroom, 4)
  start = FullCart {
    lincoln,
    maple,
    room_204: add_classroom(maple, "204"),
    math,
    art,
    lincolns_math: buy(math, :school(lincoln.id), 4),
    maples_math: buy(math, :school(maple.id), 2),
    districts_art: buy(art, :district, 3),
    cart,
    a: add_tablet(cart, "A"),
    b: add_tablet(cart, "B"),
    c: add_tablet(cart, "C"),
    d: add_tablet(cart, "D"),
    ann: add_student(lincoln.classroom, "Ann"),
    bo: add_student(lincoln.classroom, "Bo"),
    cy: add_student(lincoln.classroom, "Cy"),
  }

  for room in [lincoln.classroom, start.room_204] { set_apps(room, [math, art]) }
  expect admin().post("/carts/{cart}/assign-licenses", "").int_at("assigned") == 7
  lend(start.b, start.ann)
  start
}
