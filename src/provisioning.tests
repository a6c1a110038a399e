import keys
import server/scenarios
import ./district {
  add_app, add_cart, add_site, add_tablet, admin, buy, held, set_apps, test_keys, with_server,
}

with scenarios, Keys, keys.KeyChecks = test_keys()

test "a cart's gaps are filled from its school's seats, then the district's, and no other school's" {
  with_server(() => {
    (lincoln, maple, math) = (add_site("LIN"), add_site("MAP"), add_app("Math"))
    cart = add_cart(lincoln.classroom, 3)
    ids = ["A", "B", "C"].map(serial => add_tablet(cart, serial))
    (shared, local) = (buy(math, :district, 1), buy(math, :school(lincoln.id), 1))
    _ = buy(math, :school(maple.id), 9)
    set_apps(lincoln.classroom, [math])

    path = "/carts/{cart}/assign-licenses"
    expect maple.technician.post(path, "").status() == 404
    expect admin().post(path, "").body == `{"assigned":2,"still_missing":1}`
    expect ids.map(id => held(id)) == [[local], [shared], []]

    expect lincoln.technician.patch("/licenses/{local}", `{"purchased":5}`).status() == 204
    expect lincoln.technician.post(path, "").body == `{"assigned":1,"still_missing":0}`
  })
}

test "unneeded seats are freed, but not a device's own license or another cart's seats" {
  with_server(() => {
    lincoln = add_site("LIN")
    (math, art, music) = (add_app("Math"), add_app("Art"), add_app("Music"))
    (cart, other_cart) = (add_cart(lincoln.classroom, 1), add_cart(lincoln.classroom, 1))
    (a, b) = (add_tablet(cart, "A"), add_tablet(other_cart, "B"))
    (for_math, for_art) = (buy(math, :district, 2), buy(art, :district, 2))
    own = buy(music, :device(a), 1)
    set_apps(lincoln.classroom, [math, art])
    for id in [cart, other_cart] {
      _ = lincoln.technician.post("/carts/{id}/assign-licenses", "")
    }

    set_apps(lincoln.classroom, [math])
    expect lincoln.technician.post("/carts/{cart}/release-unneeded-licenses", "").int_at("released")
      == 1
    expect held(a) == [for_math, own] and held(b) == [for_math, for_art]
  })
}
