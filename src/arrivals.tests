import keys
import server/scenarios
import ./district {
  accept_cart, accept_tablets, add_app, add_cart, add_classroom, add_site, add_student, add_tablet,
  admin, buy, configure, created, effective, held, ids_at, lend, offer_cart, offer_tablets, refusal,
  post_tablet, set_apps, test_keys, users_of, with_id, with_server,
}
import ./fixtures { TwoRooms, two_rooms }

with scenarios, Keys, keys.KeyChecks = test_keys()

test "a cart changes schools: new names, the old school's licenses stay, and local ones are assigned" {
  with_server(() => {
    (lincoln, maple) = (add_site("LIN"), add_site("MAP"))
    (math, art, music) = (add_app("Math"), add_app("Art"), add_app("Music"))
    cart = add_cart(lincoln.classroom, 3)
    [gone, a, b] = ["X", "A", "B"].map(serial => add_tablet(cart, serial)) else panic("three")
    _ = admin().delete("/tablets/{gone}")
    (lincolns, shared) = (buy(math, :school(lincoln.id), 2), buy(art, :district, 2))
    (own, maples) = (buy(music, :device(a), 1), buy(math, :school(maple.id), 1))
    set_apps(lincoln.classroom, [math, art])
    set_apps(maple.classroom, [math])
    _ = lincoln.technician.post("/carts/{cart}/assign-licenses", "")

    id = created(offer_cart(lincoln.technician, cart, maple.id))
    previewed = maple.technician.get("/transfers/{id}/preview?classroom_id={maple.classroom}")
    expect held(a) == [lincolns, shared, own]

    accepted = accept_cart(maple.technician, id, maple.classroom)
    expect accepted.status() == 200 and accepted.body == previewed.body
    expect ids_at(accepted, "tablets.0.licenses.released") == [lincolns]
    expect held(a) == [maples, shared, own] and held(b) == [shared]
    expect lincoln.technician.get("/licenses/{lincolns}").int_at("assigned") == 0
    expect lincoln.technician.get("/carts").int_at("items.size") == 0
    expect lincoln.technician.get("/tablets/{a}").status() == 404
    expect lincoln.technician.get("/transfers/{id}").text_at("transfer.status") == "accepted"

    ready = maple.teacher.get("/classrooms/{maple.classroom}/readiness")
    expect ready.text_at("items.0.tablet.name") == "MAP-101-C1-02"
    expect ready.json_at("items.0.is_ready") == "true"
    expect ready.text_at("items.1.tablet.name") == "MAP-101-C1-03"
    expect ids_at(ready, "items.1.lacks.apps") == [math]
  })
}

test "loose tablets fill a cart's free slots, or none of them moves" {
  with_server(() => {
    (lincoln, maple) = (add_site("LIN"), add_site("MAP"))
    (from, small, large) =
      (add_cart(lincoln.classroom, 2), add_cart(maple.classroom, 1), add_cart(maple.classroom, 3))
    (a, b) = (add_tablet(from, "A"), add_tablet(from, "B"))
    _ = created(post_tablet(admin(), large, "C", slot: 2))
    id = created(offer_tablets(lincoln.technician, [b, a], maple.id))

    expect refusal(accept_tablets(maple.technician, id, small)) == "409 no_room"
    expect accept_tablets(maple.technician, id, from).status() == 404
    expect accept_cart(maple.technician, id, maple.classroom).status() == 400
    leaving = created(offer_cart(maple.technician, large, lincoln.id))
    expect refusal(accept_tablets(maple.technician, id, large)) == "409 in_transfer"
    expect lincoln.technician.get("/tablets").int_at("items.size") == 2

    _ = maple.technician.post("/transfers/{leaving}/cancel", "")
    expect accept_tablets(maple.technician, id, large).status() == 200
    expect maple.teacher.get("/tablets/{a}").text_at("name") == "MAP-101-C3-01"
    expect maple.teacher.get("/tablets/{b}").text_at("name") == "MAP-101-C3-03"

    again = created(offer_tablets(maple.technician, [a], maple.id))
    expect refusal(accept_tablets(maple.technician, again, large)) == "409 already_there"
  })
}

test "only the receiving school's technician accepts, into their own school, and only once" {
  with_server(() => {
    (lincoln, maple, oak) = (add_site("LIN"), add_site("MAP"), add_site("OAK"))
    id = created(offer_cart(admin(), add_cart(lincoln.classroom, 1), maple.id))
    for other in [admin(), lincoln.technician, maple.teacher] {
      expect accept_cart(other, id, maple.classroom).status() == 403
    }

    expect accept_cart(oak.technician, id, oak.classroom).status() == 404
    expect accept_cart(maple.technician, id, oak.classroom).status() == 404
    expect accept_cart(maple.technician, id, maple.classroom).status() == 200
    expect refusal(accept_cart(maple.technician, id, maple.classroom)) == "409 not_pending"
    expect refusal(lincoln.technician.post("/transfers/{id}/cancel", "")) == "409 not_pending"
  })
}

test "students and local settings stay behind, and don't come back with the tablet" {
  with_server(() => {
    (lincoln, maple) = (add_site("LIN"), add_site("MAP"))
    cart = add_cart(lincoln.classroom, 1)
    tablet = add_tablet(cart, "A")
    lend(tablet, add_student(lincoln.classroom, "Ann"))
    configure("/schools/{lincoln.id}/settings", `{"wifi":"Lincoln"}`)
    configure("/schools/{maple.id}/settings", `{"wifi":"Maple"}`)
    configure("/tablets/{tablet}/settings/local", `{"lock_screen":"Ann's tablet"}`)
    configure("/tablets/{tablet}/settings/device", `{"tag":"7"}`)

    there = created(offer_cart(lincoln.technician, cart, maple.id))
    expect accept_cart(maple.technician, there, maple.classroom)
        .json_at("tablets.0.kept_student_ids")
      == "[]"
    expect users_of(maple.technician, tablet).is_empty()
    expect effective(maple.teacher, tablet) == "tag=7 wifi=Maple"

    lend(tablet, add_student(maple.classroom, "Cy"))
    back = created(offer_cart(maple.technician, cart, lincoln.id))
    expect accept_cart(lincoln.technician, back, lincoln.classroom).status() == 200
    expect users_of(lincoln.technician, tablet).is_empty()
    expect users_of(admin(), tablet) == ["Ann (ended)", "Cy (ended)"]
  })
}

test "within a school, licenses and local settings go along, and so do the new room's students" {
  with_server(() => {
    (lincoln, math) = (add_site("LIN"), add_app("Math"))
    (tom, next_grade, cart) =
      (lincoln.technician, add_classroom(lincoln, "202"), add_cart(lincoln.classroom, 1))
    (tablet, license) = (add_tablet(cart, "A"), buy(math, :school(lincoln.id), 1))
    (ann, bo) = (add_student(lincoln.classroom, "Ann"), add_student(lincoln.classroom, "Bo"))
    for student in [ann, bo] { lend(tablet, student) }
    _ = tom.put("/students/{bo}/classroom", with_id("classroom_id", next_grade))
    _ = tom.put("/tablets/{tablet}/licenses/{license}", "")
    configure("/classrooms/{lincoln.classroom}/settings", `{"camera":"off"}`)
    configure("/tablets/{tablet}/settings/local", `{"text":"large"}`)

    accepted = accept_cart(tom, created(offer_cart(tom, cart, lincoln.id)), next_grade)
    expect accepted.text_at("tablets.0.name") == "LIN-202-C1-01"
    expect accepted.json_at("tablets.0.kept_student_ids") == "[{bo}]"
    expect users_of(tom, tablet) == ["Ann (ended)", "Bo"]
    expect held(tablet) == [license] and effective(tom, tablet) == "text=large"
  })
}

test "an acceptance is repeated for its key, until a tablet that it names is retired" {
  with_server(() => {
    TwoRooms { lincoln, maple, room_204, cart_1, a, .. } = two_rooms()
    id = created(offer_cart(lincoln.technician, cart_1, maple.id))
    with_key = maple.technician.with_header("idempotency-key", "k")
    (first, repeat) = (accept_cart(with_key, id, room_204), accept_cart(with_key, id, room_204))
    expect first.status() == 200 and repeat.status() == 200 and repeat.body == first.body
    expect refusal(accept_cart(maple.technician, id, room_204)) == "409 not_pending"

    expect admin().delete("/tablets/{a}").status() == 204
    expect refusal(accept_cart(with_key, id, room_204)) == "409 already_done"
    shown = lincoln.technician.get("/transfers/{id}")
    expect shown.text_at("transfer.status") == "accepted" and shown.json_at("tablets") == "[]"
  })
}
