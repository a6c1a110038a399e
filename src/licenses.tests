import keys
import tasks
import server/scenarios { Reply, TestClient }
import ./district {
  add_app, add_cart, add_site, add_tablet, admin, buy, give, held, purchase, refusal, test_keys,
  with_server,
}

with scenarios, Keys, keys.KeyChecks = test_keys()

test "a technician records their own school's purchases, and no others" {
  with_server(() => {
    (lincoln, maple, math) = (add_site("LIN"), add_site("MAP"), add_app("Math"))
    tom = lincoln.technician
    expect tom.post("/licenses", purchase(math, :school(lincoln.id), 5)).status() == 201
    expect refusal(tom.post("/licenses", purchase(math, :school(lincoln.id), 5)))
      == "409 license_exists"
    expect tom.post("/licenses", purchase(math, :school(maple.id), 5)).status() == 404
    expect tom.post("/licenses", purchase(math, :district, 5)).status() == 403
    expect tom.post("/licenses", `{"app_id":1,"owner":"school","purchased":5}`).status() == 400

    (districts, maples) = (buy(math, :district, 5), buy(math, :school(maple.id), 5))
    expect tom.post("/licenses", purchase(math, :school(maple.id), 5)).status() == 404
    expect tom.post("/licenses", purchase(math, :district, 5)).status() == 403
    expect tom.get("/licenses").int_at("items.size") == 2
    expect tom.patch("/licenses/{districts}", `{"purchased":9}`).status() == 403
    expect tom.patch("/licenses/{maples}", `{"purchased":9}`).status() == 404
  })
}

test "seats are assigned only at their own school, and only while some are free" {
  with_server(() => {
    (lincoln, maple, math) = (add_site("LIN"), add_site("MAP"), add_app("Math"))
    (tom, cart) = (lincoln.technician, add_cart(lincoln.classroom, 2))
    (a, b) = (add_tablet(cart, "A"), add_tablet(cart, "B"))
    (own, maples) = (buy(math, :school(lincoln.id), 1), buy(math, :school(maple.id), 1))
    expect refusal(give(admin(), a, maples)) == "409 other_school"
    expect give(tom, a, own).status() == 204 and give(tom, a, own).status() == 204
    expect refusal(give(tom, a, buy(math, :district, 1))) == "409 already_licensed"
    expect refusal(give(tom, b, own)) == "409 no_seats"
    expect refusal(tom.patch("/licenses/{own}", `{"purchased":0}`)) == "409 seats_in_use"

    expect maple.technician.delete("/tablets/{a}/licenses/{own}").status() == 404
    expect tom.delete("/tablets/{a}/licenses/{own}").status() == 204
    expect give(tom, b, own).status() == 204
    expect held(a).is_empty() and held(b) == [own]

    expect admin().delete("/tablets/{b}").status() == 204
    expect tom.get("/licenses/{own}").int_at("assigned") == 0
  })
}

test "a device's own license replaces a shared seat, and stays on the device" {
  with_server(() => {
    (lincoln, math) = (add_site("LIN"), add_app("Math"))
    (tom, cart) = (lincoln.technician, add_cart(lincoln.classroom, 2))
    (a, b, shared) = (add_tablet(cart, "A"), add_tablet(cart, "B"), buy(math, :district, 1))
    expect give(tom, a, shared).status() == 204
    expect tom.post("/licenses", purchase(math, :device(a), 2)).status() == 400

    own = buy(math, :device(a), 1)
    expect held(a) == [own] and tom.get("/licenses/{shared}").int_at("assigned") == 0
    expect refusal(tom.delete("/tablets/{a}/licenses/{own}")) == "409 device_license"
    expect refusal(give(tom, b, own)) == "409 no_seats"
  })
}

test "a license that was recorded by mistake can be removed, unless tablets share it" {
  with_server(() => {
    (lincoln, math) = (add_site("LIN"), add_app("Math"))
    (tom, tablet) = (lincoln.technician, add_tablet(add_cart(lincoln.classroom, 1), "A"))
    local = buy(math, :school(lincoln.id), 1)
    expect give(tom, tablet, local).status() == 204
    expect refusal(tom.delete("/licenses/{local}")) == "409 seats_in_use"
    expect tom.delete("/licenses/{buy(math, :district, 1)}").status() == 403

    expect tom.delete("/licenses/{buy(math, :device(tablet), 1)}").status() == 204
    expect held(tablet).is_empty()
    expect tom.delete("/licenses/{local}").status() == 204
  })
}
