// Query parameters that a route doesn't take.
import keys
import server/scenarios { Reply, anonymous }
import ./district {
  check_in, created, ids_at, offer_cart, test_keys, users_of, with_id, with_server,
}
import ./lincoln { Start, outcomes, set_up }

with scenarios, Keys, keys.KeyChecks = test_keys()

fn is_refused_for(name: Str, reply: Reply) -> Bool {
  reply.status() == 400 and reply.text_at("error").starts_with(name)
}

test "an acceptance with missing_ids in its URL is refused, and changes nothing" {
  with_server(() => {
    Start { lincoln, maple, room_204, cart, b, .. } = set_up()
    id = created(offer_cart(lincoln.technician, cart, maple.id))
    (path, body) = ("/transfers/{id}/accept?missing_ids={b}", with_id("classroom_id", room_204))
    expect is_refused_for("missing_ids", maple.technician.post(path, body))
    expect maple.technician.get("/transfers/{id}").text_at("transfer.status") == "pending"
    expect users_of(lincoln.technician, b) == ["Ann"]

    expect check_in(maple.technician, id, "classroom_id", room_204, missing: [b]).status() == 200
    expect outcomes(maple.technician, id) == "arrived missing arrived arrived"
  })
}

test "a read is refused for a parameter that's misspelled, or is another route's" {
  with_server(() => {
    Start { lincoln, maple, room_204, cart, a, b, .. } = set_up()
    (tom, id) = (lincoln.technician, created(offer_cart(lincoln.technician, cart, maple.id)))
    preview = "/transfers/{id}/preview?classroom_id={room_204}&missing_id={b}"
    expect is_refused_for("missing_id", maple.technician.get(preview))
    expect is_refused_for("classroom_id", tom.get("/tablets?classroom_id=1"))
    expect is_refused_for("state", tom.get("/transfers?state=pending"))
    expect is_refused_for("cart_id", tom.get("/tablets/{a}?cart_id=1"))

    filtered = "/tablets?cart_id={cart}&condition=working&limit=1"
    page = tom.get(filtered)
    expect ids_at(page, "items") == [a]
    expect ids_at(tom.get("{filtered}&after={page.text_at("next")}"), "items") == [b]
    expect anonymous().get("/tablets?classroom_id=1").status() == 401
    expect anonymous().get("/healthz?x=1").status() == 200
  })
}
