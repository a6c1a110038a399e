import keys
import tasks
import server/scenarios
import ./district {
  add_cart, add_site, add_tablet, admin, created, offer_cart, offer_tablets, refusal, post_tablet,
  test_keys, with_server,
}

with scenarios, Keys, keys.KeyChecks = test_keys()

test "an offer shows the two schools its serial numbers, and moves nothing" {
  with_server(() => {
    (lincoln, maple, oak) = (add_site("LIN"), add_site("MAP"), add_site("OAK"))
    cart = add_cart(lincoln.classroom, 3)
    tablet = add_tablet(cart, "A")
    expect offer_cart(maple.technician, cart, maple.id).status() == 404
    expect offer_tablets(maple.technician, [tablet], maple.id).status() == 404
    expect offer_cart(lincoln.teacher, cart, maple.id).status() == 403
    expect offer_cart(lincoln.technician, cart, 99).status() == 404

    id = created(offer_cart(lincoln.technician, cart, maple.id))
    expect maple.technician.get("/transfers/{id}").json_at("tablets")
      == `[{"id":1,"serial":"A","outcome":null}]`
    expect maple.technician.get("/transfers?status=pending").int_at("items.size") == 1
    expect maple.technician.get("/tablets/{tablet}").status() == 404
    expect lincoln.teacher.get("/tablets/{tablet}").int_at("transfer_id") == id
    expect oak.technician.get("/transfers/{id}").status() == 404
    expect oak.technician.get("/transfers").int_at("items.size") == 0
  })
}

test "an offer is of one cart, or of one school's tablets" {
  with_server(() => {
    (lincoln, maple) = (add_site("LIN"), add_site("MAP"))
    a = add_tablet(add_cart(lincoln.classroom, 1), "A")
    b = add_tablet(add_cart(maple.classroom, 1), "B")
    expect admin().post("/transfers", `{"to_school_id":2}`).status() == 400
    expect admin().post("/transfers", `{"to_school_id":2,"cart_id":1,"tablet_ids":[1]}`).status()
      == 400
    expect offer_tablets(admin(), [], maple.id).status() == 400
    expect offer_tablets(admin(), [a, b], maple.id).status() == 400
    expect offer_tablets(admin(), [a, 99], maple.id).status() == 404
    expect offer_tablets(admin(), [a, a], maple.id).status() == 201
  })
}

test "what's on offer is held until the sender cancels or the receiver declines" {
  with_server(() => {
    (lincoln, maple) = (add_site("LIN"), add_site("MAP"))
    (tom, cart) = (lincoln.technician, add_cart(lincoln.classroom, 3))
    tablet = add_tablet(cart, "A")

    whole = created(offer_cart(tom, cart, maple.id))
    expect refusal(post_tablet(tom, cart, "B")) == "409 in_transfer"
    expect refusal(offer_tablets(tom, [tablet], maple.id)) == "409 in_transfer"
    expect refusal(admin().delete("/tablets/{tablet}")) == "409 in_transfer"
    expect maple.technician.post("/transfers/{whole}/cancel", "").status() == 403
    expect tom.post("/transfers/{whole}/cancel", "").status() == 204
    expect refusal(maple.technician.post("/transfers/{whole}/decline", "")) == "409 not_pending"
    expect post_tablet(tom, cart, "B").status() == 201

    loose = created(offer_tablets(tom, [tablet], maple.id))
    expect refusal(offer_cart(tom, cart, maple.id)) == "409 in_transfer"
    expect tom.post("/transfers/{loose}/decline", "").status() == 403
    expect maple.technician.post("/transfers/{loose}/decline", "").status() == 204
    expect tom.get("/transfers/{loose}").text_at("transfer.status") == "declined"
    expect offer_cart(tom, cart, maple.id).status() == 201
  })
}
