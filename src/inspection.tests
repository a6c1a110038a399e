// Checking tablets in, with some damaged or missing.
import keys
import server/scenarios
import ./district {
  accept_cart, add_cart, add_tablet, admin, assigned, buy, check_in, configure, created, effective,
  held, ids_at, lend, mark, offer_cart, offer_tablets, outcomes, readiness, refusal, test_keys,
  users_of, with_server,
}
import ./fixtures { FullCart, full_cart }

with scenarios, Keys, keys.KeyChecks = test_keys()

test "a cart arrives with one tablet damaged and one missing, which is later found" {
  with_server(() => {
    FullCart {
      lincoln,
      maple,
      room_204,
      lincolns_math,
      maples_math,
      districts_art,
      cart,
      a,
      b,
      c,
      d,
      ..,
    } = full_cart()

    tom = lincoln.technician
    configure("/tablets/{b}/settings/local", `{"text":"large"}`)
    id = created(offer_cart(tom, cart, maple.id))
    reply = check_in(maple.technician, id, "classroom_id", room_204, damaged: [a], missing: [b])
    expect ids_at(reply, "tablets") == [a, c, d] and reply.json_at("missing_ids") == "[{b}]"
    expect [0, 1, 2].map(
      i => reply.text_at("tablets.{i}.name") + " " + reply.text_at("tablets.{i}.condition")
    ) == ["MAP-204-C1-01 damaged", "MAP-204-C1-03 working", "MAP-204-C1-04 working"]
    expect ids_at(reply, "tablets.0.licenses.released") == [lincolns_math, districts_art]
    expect ids_at(reply, "tablets.1.licenses.kept") == [districts_art]
    expect held(a).is_empty() and [c, d].all(tablet => held(tablet) == [maples_math, districts_art])
    expect readiness(room_204)
      == ["A damaged, lacks repair Math Art", "C working, ready", "D working, ready"]
    expect assigned(lincolns_math) == 0 and assigned(districts_art) == 2
    for client in [tom, maple.technician] {
      expect outcomes(client, id) == "damaged missing arrived arrived"
    }

    expect maple.technician.get("/tablets/{b}").status() == 404
    lost = tom.get("/tablets?condition=missing")
    expect ids_at(lost, "items") == [b] and lost.text_at("items.0.name") == "LIN-101-C1-02"
    expect lost.json_at("items.0.cart_id") == "null" and lost.json_at("items.0.slot") == "null"
    expect users_of(tom, b) == ["Ann (ended)"] and effective(tom, b) == "text=large"

    expect refusal(offer_tablets(tom, [b], maple.id)) == "409 missing"
    expect mark(tom, b, "working").status() == 400 and mark(tom, b, "working", cart).status() == 404
    expect mark(tom, b, "working", add_cart(lincoln.classroom, 4)).status() == 204
    expect tom.get("/tablets/{b}").text_at("name") == "LIN-101-C2-01"
    expect held(b) == [lincolns_math, districts_art] and assigned(districts_art) == 3
    expect readiness(lincoln.classroom) == ["B working, ready"]
    expect outcomes(tom, id) == "damaged missing arrived arrived"
  })
}

test "loose tablets need slots only for those that arrive" {
  with_server(() => {
    FullCart { lincoln, maple, room_204, lincolns_math, districts_art, cart, a, b, c, d, .. } =
      full_cart()
    (tom, small) = (lincoln.technician, add_cart(room_204, 2))
    id = created(offer_tablets(tom, [a, b, c], maple.id))
    expect refusal(check_in(maple.technician, id, "cart_id", small)) == "409 no_room"
    expect refusal(check_in(maple.technician, id, "cart_id", small, damaged: [a])) == "409 no_room"

    expect check_in(maple.technician, id, "cart_id", small, missing: [a]).status() == 200
    expect [b, c].map(tablet => maple.technician.get("/tablets/{tablet}").text_at("name"))
      == ["MAP-204-C2-01", "MAP-204-C2-02"]
    expect readiness(room_204) == ["B working, ready", "C working, ready"]
    expect ids_at(tom.get("/tablets?condition=missing"), "items") == [a]
    expect ids_at(tom.get("/tablets?cart_id={cart}"), "items") == [d]
    expect assigned(lincolns_math) == 1 and assigned(districts_art) == 2
    expect users_of(maple.technician, b).is_empty()
  })
}

test "bad lists change nothing, and a tablet that was damaged on offer arrives damaged" {
  with_server(() => {
    FullCart { lincoln, maple, room_204, cart, a, c, .. } = full_cart()
    (tom, mia) = (lincoln.technician, maple.technician)
    other = add_tablet(add_cart(room_204, 1), "E")
    id = created(offer_cart(tom, cart, maple.id))
    expect refusal(mark(tom, c, "missing")) == "409 in_transfer"
    expect mark(tom, c, "damaged").status() == 204

    expect check_in(mia, id, "classroom_id", room_204, damaged: [a], missing: [a]).status() == 400
    expect check_in(mia, id, "classroom_id", room_204, damaged: [a, other]).status() == 400
    expect check_in(mia, id, "classroom_id", room_204, missing: [99]).status() == 400
    for list in ["A", "1,", "1,,2", "1;2"] {
      expect mia.get("/transfers/{id}/preview?classroom_id={room_204}&missing_ids={list}").status()
        == 400
    }

    expect outcomes(mia, id) == "null null null null"
    expect readiness(lincoln.classroom)[0] == "A working, ready"

    expect accept_cart(mia, id, room_204).json_at("missing_ids") == "[]"
    expect readiness(room_204)[..4] == [
      "A working, ready",
      "B working, ready",
      "C damaged, lacks repair Math Art",
      "D working, lacks Math",
    ]
    expect held(c).is_empty() and outcomes(mia, id) == "arrived arrived damaged arrived"
  })
}

test "all of a cart's tablets may be missing, and then it arrives empty" {
  with_server(() => {
    FullCart { lincoln, maple, room_204, math, districts_art, cart, a, b, c, d, .. } = full_cart()
    own = buy(math, :device(c), 1)

    // This puts the slots out of the order of the ids.
    for tablet in [a, b] { _ = mark(admin(), tablet, "missing") }
    for tablet in [b, a] { _ = mark(admin(), tablet, "damaged", cart) }
    id = created(offer_cart(lincoln.technician, cart, maple.id))
    reply = check_in(maple.technician, id, "classroom_id", room_204, missing: [d, b, c, a, d])
    expect reply.json_at("tablets") == "[]" and reply.json_at("missing_ids") == "[1,2,3,4]"
    expect ids_at(maple.technician.get("/carts"), "items") == [cart]
    expect maple.technician.get("/tablets").int_at("items.size") == 0
    expect ids_at(lincoln.technician.get("/tablets?condition=missing"), "items") == [a, b, c, d]
    expect held(c) == [own] and assigned(districts_art) == 0
  })
}

test "within a school, a damaged tablet loses its student, and its school's seat goes to a working one" {
  with_server(() => {
    FullCart { lincoln, lincolns_math, districts_art, cart, b, c, ann, .. } = full_cart()
    (tom, spare) = (lincoln.technician, add_cart(lincoln.classroom, 2))
    e = add_tablet(add_cart(lincoln.classroom, 1), "E")
    for tablet in [c, e] { lend(tablet, ann) }
    id = created(offer_tablets(tom, [b, c, e], lincoln.id))
    expect refusal(check_in(tom, id, "cart_id", cart, missing: [b, c])) == "409 already_there"

    reply = check_in(tom, id, "cart_id", spare, damaged: [b], missing: [c])
    expect [0, 1].map(i => reply.json_at("tablets.{i}.kept_student_ids")) == ["[]", "[{ann}]"]
    expect [b, c, e].flat_map(tablet => users_of(tom, tablet))
      == ["Ann (ended)", "Ann (ended)", "Ann"]
    expect held(e) == [lincolns_math, districts_art] and held(b).is_empty() and held(c).is_empty()
  })
}
