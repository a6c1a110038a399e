import keys
import server/scenarios
import ./district {
  add_cart, add_site, add_tablet, admin, configure, effective, test_keys, with_server,
}

with scenarios, Keys, keys.KeyChecks = test_keys()

test "the layer that's closest to a tablet wins" {
  with_server(() => {
    lincoln = add_site("LIN")
    tablet = add_tablet(add_cart(lincoln.classroom, 1), "A")
    configure("/settings", `{"a":"district","b":"district"}`)
    configure("/schools/{lincoln.id}/settings", `{"b":"school","c":"school"}`)
    configure("/classrooms/{lincoln.classroom}/settings", `{"c":"room","d":"room"}`)
    configure("/tablets/{tablet}/settings/local", `{"d":"local","e":"local"}`)
    configure("/tablets/{tablet}/settings/device", `{"e":"device"}`)
    expect effective(lincoln.teacher, tablet) == "a=district b=school c=room d=local e=device"

    configure("/classrooms/{lincoln.classroom}/settings", `{}`)
    expect effective(lincoln.teacher, tablet) == "a=district b=school c=school d=local e=device"
    expect lincoln.teacher.get("/classrooms/{lincoln.classroom}/settings").body == `{"settings":{}}`
    expect lincoln.teacher.get("/schools/{lincoln.id}/settings").text_at("settings.b") == "school"
    expect lincoln.teacher.get("/settings").text_at("settings.b") == "district"
  })
}

test "a technician sets their own school's layers, but not the district's or a device's" {
  with_server(() => {
    (lincoln, maple) = (add_site("LIN"), add_site("MAP"))
    tablet = add_tablet(add_cart(lincoln.classroom, 1), "A")
    (tom, body) = (lincoln.technician, `{"settings":{"wifi":"Lincoln"}}`)
    expect tom.put("/settings", body).status() == 403
    expect tom.put("/tablets/{tablet}/settings/device", body).status() == 403
    expect tom.put("/tablets/{tablet}/settings/local", body).status() == 204
    expect tom.put("/schools/{lincoln.id}/settings", body).status() == 204
    expect tom.put("/schools/{maple.id}/settings", body).status() == 404
    expect maple.technician.get("/schools/{lincoln.id}/settings").status() == 404

    for bad in [`{"Wi Fi":"x"}`, `{"wifi":""}`, `{"wifi":"\u0000"}`] {
      expect tom.put("/schools/{lincoln.id}/settings", "\{\"settings\":{bad}}").status() == 400
    }
  })
}
