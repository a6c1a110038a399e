import keys
import server/scenarios
import ./district {
  accept_cart, add_app, add_cart, add_classroom, add_student, add_tablet, admin, assigned, buy,
  configure, created, effective, held, ids_at, lend, mark, offer_cart, offer_tablets, outcomes,
  readiness, refusal, test_keys, users_of, with_server,
}
import ./fixtures { FullCart, full_cart }

with scenarios, Keys, keys.KeyChecks = test_keys()

test "a damaged tablet gives up its seats and its student, and gets seats again once it's repaired" {
  with_server(() => {
    FullCart { lincoln, lincolns_math, districts_art, cart, a, b, d, ann, .. } = full_cart()
    (tom, teacher) = (lincoln.technician, lincoln.teacher)
    expect mark(teacher, b, "damaged").status() == 204
    expect teacher.get("/tablets/{b}").int_at("slot") == 2 and users_of(tom, b) == ["Ann (ended)"]
    expect assigned(lincolns_math) == 3 and assigned(districts_art) == 2
    expect readiness(lincoln.classroom) == [
      "A working, ready",
      "B damaged, lacks repair Math Art",
      "C working, ready",
      "D working, lacks Art",
    ]
    expect ids_at(teacher.get("/tablets?condition=damaged"), "items") == [b]
    expect teacher.get("/tablets?condition=working").int_at("items.size") == 3

    expect refusal(tom.put("/tablets/{b}/licenses/{lincolns_math}", "")) == "409 not_working"
    expect refusal(teacher.put("/tablets/{b}/students/{ann}", "")) == "409 not_working"
    expect tom.post("/carts/{cart}/assign-licenses", "").body == `{"assigned":1,"still_missing":0}`
    expect held(d) == [lincolns_math, districts_art]
    expect refusal(tom.put("/tablets/{b}/licenses/{districts_art}", "")) == "409 not_working"
    expect mark(teacher, b, "working").status() == 403
    expect mark(teacher, a, "missing").status() == 403

    expect mark(tom, b, "working").status() == 204
    expect held(b) == [lincolns_math] and users_of(tom, b) == ["Ann (ended)"]
    expect readiness(lincoln.classroom)[1] == "B working, lacks Art"
  })
}

test "a damaged tablet keeps its own licenses and settings, and isn't ready even if they're enough" {
  with_server(() => {
    FullCart { lincoln, math, art, a, .. } = full_cart()
    for_math = buy(math, :device(a), 1)
    configure("/tablets/{a}/settings/local", `{"text":"large"}`)
    configure("/tablets/{a}/settings/device", `{"tag":"7"}`)
    expect mark(lincoln.teacher, a, "damaged").status() == 204
    expect held(a) == [for_math] and effective(lincoln.teacher, a) == "tag=7 text=large"

    for_art = buy(art, :device(a), 1)
    expect lincoln.technician.put("/tablets/{a}/licenses/{for_art}", "").status() == 204
    expect readiness(lincoln.classroom)[0] == "A damaged, lacks repair"
  })
}

test "a teacher's report also ends the assignments of other classrooms' students" {
  with_server(() => {
    FullCart { lincoln, b, .. } = full_cart()
    lend(b, add_student(add_classroom(lincoln, "LIB"), "Di"))
    expect mark(lincoln.teacher, b, "damaged").status() == 204
    expect users_of(lincoln.technician, b) == ["Ann (ended)", "Di (ended)"]
  })
}

test "setting the condition that a tablet has changes nothing, and only some may set one" {
  with_server(() => {
    FullCart { lincoln, maple, lincolns_math, a, d, .. } = full_cart()
    for _ in 0..2 { expect mark(admin(), a, "damaged").status() == 204 }

    // A has freed a seat for Art, which D lacks.
    expect mark(lincoln.technician, d, "working").status() == 204 and held(d) == [lincolns_math]
    expect mark(lincoln.teacher, d, "working").status() == 403
    expect mark(lincoln.technician, d, "lost").status() == 400
    expect lincoln.technician.get("/tablets?condition=lost").status() == 400

    elsewhere = add_tablet(add_cart(add_classroom(lincoln, "LIB"), 1), "E")
    for other in [lincoln.teacher, maple.technician] {
      expect mark(other, elsewhere, "damaged").status() == 404
    }
  })
}

test "a tablet on offer may be damaged or repaired, and its outcome is how it arrived" {
  with_server(() => {
    FullCart { lincoln, maple, room_204, cart, a, b, .. } = full_cart()
    id = created(offer_cart(lincoln.technician, cart, maple.id))
    for tablet in [a, b] {
      expect mark(lincoln.teacher, tablet, "damaged").status() == 204
    }

    expect mark(lincoln.technician, b, "working").status() == 204
    expect refusal(mark(lincoln.technician, b, "missing")) == "409 in_transfer"

    expect accept_cart(maple.technician, id, room_204).text_at("tablets.0.condition") == "damaged"
    expect readiness(room_204) == [
      "A damaged, lacks repair Math Art",
      "B working, ready",
      "C working, ready",
      "D working, lacks Math",
    ]

    expect mark(maple.technician, a, "working").status() == 204
    expect mark(maple.technician, b, "missing").status() == 204
    expect outcomes(lincoln.technician, id) == "damaged arrived arrived arrived"
  })
}

test "a missing tablet leaves its classroom and frees its slot" {
  with_server(() => {
    FullCart { lincoln, cart, d, .. } = full_cart()
    (tom, teacher) = (lincoln.technician, lincoln.teacher)
    expect mark(tom, d, "missing").status() == 204
    expect teacher.get("/tablets/{d}").status() == 404
    expect mark(teacher, d, "damaged", cart).status() == 404
    expect teacher.get("/tablets?condition=missing").int_at("items.size") == 0
    expect readiness(lincoln.classroom)
      == ["A working, ready", "B working, ready", "C working, ready"]

    expect tom.get("/tablets/{add_tablet(cart, "E")}").int_at("slot") == 4
    expect refusal(mark(tom, d, "working", cart)) == "409 no_room"
    expect tom.get("/tablets/{d}").body
      == `{"id":4,"serial":"D","name":"LIN-101-C1-04","school_id":1,"cart_id":null,"slot":null,"condition":"missing","last_students":[]}`
  })
}

test "a missing tablet keeps what's its own, and can be retired but not used or offered" {
  with_server(() => {
    FullCart { lincoln, maple, math, lincolns_math, districts_art, a, b, ann, .. } = full_cart()
    (tom, own) = (lincoln.technician, buy(math, :device(b), 1))
    configure("/settings", `{"filter":"strict"}`)
    configure("/schools/{lincoln.id}/settings", `{"wifi":"Lincoln"}`)
    configure("/classrooms/{lincoln.classroom}/settings", `{"camera":"off"}`)
    configure("/tablets/{b}/settings/local", `{"text":"large"}`)
    configure("/tablets/{b}/settings/device", `{"tag":"7"}`)
    for _ in 0..2 { expect mark(tom, b, "missing").status() == 204 }

    expect held(b) == [own] and assigned(districts_art) == 2
    expect tom.get("/licenses/{own}").status() == 200 and users_of(tom, b) == ["Ann (ended)"]
    expect effective(tom, b) == "filter=strict tag=7 text=large wifi=Lincoln"
    expect refusal(tom.put("/tablets/{b}/licenses/{lincolns_math}", "")) == "409 not_working"
    expect refusal(tom.put("/tablets/{b}/students/{ann}", "")) == "409 not_working"
    expect refusal(offer_tablets(tom, [a, b], maple.id)) == "409 missing"
    expect maple.technician.get("/tablets/{b}").status() == 404
    expect admin().delete("/tablets/{b}").status() == 204
  })
}

test "a tablet that's found takes the lowest free slot of a cart at its own school" {
  with_server(() => {
    FullCart { lincoln, maple, lincolns_math, districts_art, cart, a, c, .. } = full_cart()
    (tom, maples_cart) = (lincoln.technician, add_cart(maple.classroom, 1))
    expect mark(tom, a, each("working", "damaged", "missing"), cart).status() == 400
    for tablet in [a, c] { expect mark(tom, tablet, "missing").status() == 204 }
    expect mark(tom, c, "missing", cart).status() == 400
    expect mark(tom, c, "working").status() == 400 and mark(tom, c, "damaged").status() == 400
    expect mark(tom, c, "working", maples_cart).status() == 404
    expect refusal(mark(admin(), c, "working", maples_cart)) == "409 other_school"

    offer = created(offer_cart(tom, cart, maple.id))
    expect refusal(mark(tom, c, "working", cart)) == "409 in_transfer"
    expect tom.post("/transfers/{offer}/cancel", "").status() == 204

    expect mark(tom, c, "working", cart).status() == 204
    expect mark(admin(), a, "damaged", cart).status() == 204
    expect tom.get("/tablets/{c}").text_at("name") == "LIN-101-C1-01"
    expect tom.get("/tablets/{a}").text_at("name") == "LIN-101-C1-03"
    expect held(c) == [lincolns_math, districts_art] and held(a).is_empty()
    expect readiness(lincoln.classroom)[2] == "A damaged, lacks repair Math Art"
  })
}
