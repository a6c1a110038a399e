import keys
import server/scenarios
import ./district {
  add_app, add_cart, add_classroom, add_site, add_student, add_tablet, buy, configure, lend,
  test_keys, with_id, with_server,
}

with scenarios, Keys, keys.KeyChecks = test_keys()

test "a tablet is ready once it has each app, each setting and a student from the classroom" {
  with_server(() => {
    (lincoln, math) = (add_site("LIN"), add_app("Math"))
    (tom, room) = (lincoln.technician, lincoln.classroom)
    cart = add_cart(room, 2)
    (a, _) = (add_tablet(cart, "A"), add_tablet(cart, "B"))
    path = "/classrooms/{room}/readiness"
    expect lincoln.teacher.get(path).json_at("items.0.is_ready") == "true"

    needs = `{"app_ids":[1],"settings":["wifi"],"student":true}`
    expect tom.put("/classrooms/{room}/needs", needs).status() == 204
    bare = lincoln.teacher.get(path)
    expect bare.json_at("items.0.is_ready") == "false"
    expect bare.json_at("items.0.lacks")
      == `{"apps":[{"id":1,"name":"Math"}],"settings":["wifi"],"student":true,"repair":false}`

    ann = add_student(room, "Ann")
    lend(a, ann)
    configure("/schools/{lincoln.id}/settings", `{"wifi":"Lincoln"}`)
    expect tom.put("/tablets/{a}/licenses/{buy(math, :district, 1)}", "").status() == 204
    equipped = lincoln.teacher.get(path)
    expect equipped.json_at("items.0.is_ready") == "true"
    expect equipped.json_at("items.1.lacks")
      == `{"apps":[{"id":1,"name":"Math"}],"settings":[],"student":true,"repair":false}`

    _ = tom.put("/students/{ann}/classroom", with_id("classroom_id", add_classroom(lincoln, "LIB")))
    expect tom.get(path).json_at("items.0.lacks")
      == `{"apps":[],"settings":[],"student":true,"repair":false}`
  })
}

test "readiness is paged in slot order, and is only of the caller's own classroom" {
  with_server(() => {
    (lincoln, maple) = (add_site("LIN"), add_site("MAP"))
    library = add_classroom(lincoln, "LIB")
    (first, second) = (add_cart(lincoln.classroom, 1), add_cart(lincoln.classroom, 1))
    _ = (add_tablet(second, "A"), add_tablet(first, "B"), add_tablet(add_cart(library, 1), "C"))

    path = "/classrooms/{lincoln.classroom}/readiness"
    page = lincoln.technician.get("{path}?limit=1")
    rest = lincoln.technician.get("{path}?after={page.text_at("next")}")
    expect page.text_at("items.0.tablet.serial") == "B"
    expect rest.text_at("items.0.tablet.serial") == "A" and rest.int_at("items.size") == 1
    expect maple.technician.get(path).status() == 404
    expect lincoln.teacher.get("/classrooms/{library}/readiness").status() == 404
  })
}

test "a needed setting counts among a tablet's local settings or its device settings" {
  with_server(() => {
    lincoln = add_site("LIN")
    (room, cart) = (lincoln.classroom, add_cart(lincoln.classroom, 2))
    (a, b) = (add_tablet(cart, "A"), add_tablet(cart, "B"))
    needs = `{"app_ids":[],"settings":["tag","wifi"]}`
    expect lincoln.technician.put("/classrooms/{room}/needs", needs).status() == 204
    configure("/tablets/{a}/settings/local", `{"wifi":"Lincoln"}`)
    configure("/tablets/{a}/settings/device", `{"tag":"7"}`)
    configure("/tablets/{b}/settings/device", `{"wifi":"Lincoln"}`)

    shown = lincoln.teacher.get("/classrooms/{room}/readiness")
    expect shown.json_at("items.0.is_ready") == "true"
    expect shown.json_at("items.1.lacks.settings") == `["tag"]`
  })
}
