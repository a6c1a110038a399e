import keys
import tasks
import server/scenarios { Reply, TestClient }
import ./district {
  add_cart, add_site, add_tablet, admin, created, refusal, post_tablet, test_keys, with_server,
}
import ./fixtures { TwoRooms, two_rooms }

with scenarios, Keys, keys.KeyChecks = test_keys()

test "a tablet takes the slot that's asked for, or the lowest free one, and is named for it" {
  with_server(() => {
    lincoln = add_site("LIN")
    (tom, cart) = (lincoln.technician, add_cart(lincoln.classroom, 3))
    expect post_tablet(tom, cart, "A", 2).status() == 201
    expect refusal(post_tablet(tom, cart, "B", 2)) == "409 slot_taken"
    expect refusal(post_tablet(tom, cart, "A")) == "409 serial_taken"
    expect refusal(post_tablet(tom, cart, "a")) == "409 serial_taken"
    expect post_tablet(tom, cart, "B", 4).status() == 400

    (b, c) = (add_tablet(cart, "B"), add_tablet(cart, "C"))
    expect tom.get("/tablets/{b}").text_at("name") == "LIN-101-C1-01"
    expect tom.get("/tablets?serial=C").int_at("items.0.slot") == 3
    expect tom.get("/tablets?serial=c").text_at("items.0.serial") == "C"
    expect refusal(post_tablet(tom, cart, "D")) == "409 no_room"

    expect tom.delete("/tablets/{c}").status() == 403
    expect admin().delete("/tablets/{c}").status() == 204
    expect post_tablet(tom, cart, "D").status() == 201

    // A null slot counts as left out.
    expect admin().delete("/tablets/{b}").status() == 204
    e = created(tom.post("/tablets", `{"serial":"E","cart_id":1,"slot":null}`))
    expect tom.get("/tablets/{e}").int_at("slot") == 1
  })
}

test "another school's carts and tablets are out of reach" {
  with_server(() => {
    (lincoln, maple) = (add_site("LIN"), add_site("MAP"))
    cart = add_cart(lincoln.classroom, 3)
    tablet = add_tablet(cart, "A")
    expect lincoln.teacher.get("/tablets?cart_id={cart}").int_at("items.size") == 1
    expect lincoln.teacher.get("/carts").int_at("items.size") == 1
    expect maple.technician.get("/carts").int_at("items.size") == 0
    expect maple.technician.get("/tablets/{tablet}").status() == 404
    expect post_tablet(maple.technician, cart, "B").status() == 404
  })
}

test "a serial that another school has registered is taken, in either case" {
  with_server(() => {
    TwoRooms { maple, room_204, .. } = two_rooms()
    expect refusal(post_tablet(maple.technician, add_cart(room_204, 1), "a")) == "409 serial_taken"
  })
}
