// Districts that several files of tests start from.
import ./district {
  Site, add_app, add_cart, add_classroom, add_site, add_student, add_tablet, admin, buy, lend,
  set_apps,
}

// Lincoln's room 101 and Maple's room 204 both need Math and Art. Cart 1, in room 101, is full with
// tablets A to D. They hold Lincoln's four seats for Math, and A to C hold the district's three for
// Art. Maple has two free seats for Math. Ann, Bo and Cy are in room 101, and Ann has B.
pub data FullCart {
  lincoln: Site,
  maple: Site,
  room_204: Int,
  math: Int,
  art: Int,
  lincolns_math: Int,
  maples_math: Int,
  districts_art: Int,
  cart: Int,
  a: Int,
  b: Int,
  c: Int,
  d: Int,
  ann: Int,
  bo: Int,
  cy: Int,
}

pub fn full_cart() -> FullCart {
  (lincoln, maple, math, art) = (add_site("LIN"), add_site("MAP"), add_app("Math"), add_app("Art"))
  cart = add_cart(lincoln.classroom, 4)
  start = FullCart {
    lincoln,
    maple,
    room_204: add_classroom(maple, "204"),
    math,
    art,
    lincolns_math: buy(math, :school(lincoln.id), 4),
    maples_math: buy(math, :school(maple.id), 2),
    districts_art: buy(art, :district, 3),
    cart,
    a: add_tablet(cart, "A"),
    b: add_tablet(cart, "B"),
    c: add_tablet(cart, "C"),
    d: add_tablet(cart, "D"),
    ann: add_student(lincoln.classroom, "Ann"),
    bo: add_student(lincoln.classroom, "Bo"),
    cy: add_student(lincoln.classroom, "Cy"),
  }

  for room in [lincoln.classroom, start.room_204] { set_apps(room, [math, art]) }
  expect admin().post("/carts/{cart}/assign-licenses", "").int_at("assigned") == 7
  lend(start.b, start.ann)
  start
}

// Lincoln has rooms 101 and 102, and its teacher has room 101. Cart 1 is in room 101 with tablet A,
// and cart 2 is in room 102 with tablet B. Each has two slots. Ann is in room 101, and Bo in room
// 102. Maple has room 204. There are no apps, and no tablet is lent.
pub data TwoRooms {
  lincoln: Site,
  maple: Site,
  room_102: Int,
  room_204: Int,
  cart_1: Int,
  cart_2: Int,
  a: Int,
  b: Int,
  bo: Int,
}

pub fn two_rooms() -> TwoRooms {
  (lincoln, maple) = (add_site("LIN"), add_site("MAP"))
  (room_102, room_204) = (add_classroom(lincoln, "102"), add_classroom(maple, "204"))
  (cart_1, cart_2) = (add_cart(lincoln.classroom, 2), add_cart(room_102, 2))
  (a, b) = (add_tablet(cart_1, "A"), add_tablet(cart_2, "B"))
  (_, bo) = (add_student(lincoln.classroom, "Ann"), add_student(room_102, "Bo"))
  TwoRooms { lincoln, maple, room_102, room_204, cart_1, cart_2, a, b, bo }
}
