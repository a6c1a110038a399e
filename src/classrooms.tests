import json
import keys
import server/scenarios
import ./district {
  add_app, add_cart, add_classroom, add_site, add_tablet, admin, ids_at, refusal, set_apps,
  test_keys, with_server,
}
import ./fixtures { TwoRooms, two_rooms }

with scenarios, Keys, keys.KeyChecks = test_keys()

test "a technician sees their school's classrooms, and a teacher only their own" {
  with_server(() => {
    (lincoln, maple) = (add_site("LIN"), add_site("MAP"))
    library = add_classroom(lincoln, "LIB")
    expect admin().get("/classrooms").int_at("items.size") == 3
    expect lincoln.technician.get("/classrooms").int_at("items.size") == 2
    expect lincoln.teacher.get("/classrooms").int_at("items.size") == 1
    expect lincoln.teacher.get("/classrooms/{library}/needs").status() == 404

    new = json.object().put("school_id", lincoln.id).put("code", "LIB").finish()
    expect refusal(lincoln.technician.post("/classrooms", new)) == "409 code_taken"
    expect maple.technician.post("/classrooms", new).status() == 404
    expect lincoln.teacher.post("/classrooms", new).status() == 403
  })
}

test "a classroom's teacher is from its own school, and can be taken off it" {
  with_server(() => {
    (lincoln, maple) = (add_site("LIN"), add_site("MAP"))
    path = "/classrooms/{lincoln.classroom}/teacher"
    expect admin().put(path, district.with_id("teacher_id", maple.teacher_id)).status() == 404
    expect maple.technician.put(path, `{"teacher_id":null}`).status() == 404
    expect lincoln.technician.put(path, `{"teacher_id":null}`).status() == 204
    expect lincoln.teacher.get("/classrooms").int_at("items.size") == 0
  })
}

test "a technician can't be a classroom's teacher, and sending no teacher_id leaves it with none" {
  with_server(() => {
    TwoRooms { lincoln, a, .. } = two_rooms()
    (tom, path) = (lincoln.technician, "/classrooms/{lincoln.classroom}/teacher")
    expect tom.put(path, district.with_id("teacher_id", lincoln.technician_id)).status() == 404
    expect ids_at(lincoln.teacher.get("/tablets"), "items") == [a]
    expect tom.put(path, `{}`).status() == 204
    expect lincoln.teacher.get("/tablets").json_at("items") == "[]"
  })
}

test "a classroom's apps are replaced as a whole, and come from the catalog" {
  with_server(() => {
    (lincoln, math, art) = (add_site("LIN"), add_app("Math"), add_app("Art"))
    expect refusal(admin().post("/apps", `{"name":"Art"}`)) == "409 name_taken"
    expect lincoln.technician.post("/apps", `{"name":"Music"}`).status() == 403
    expect lincoln.teacher.get("/apps").int_at("items.size") == 2

    path = "/classrooms/{lincoln.classroom}/needs"
    set_apps(lincoln.classroom, [math])
    set_apps(lincoln.classroom, [art, art])
    expect lincoln.technician.put(path, `{"app_ids":[99]}`).status() == 404
    expect add_site("MAP").technician.put(path, `{"app_ids":[]}`).status() == 404
    expect lincoln.teacher.get(path).json_at("apps") == `[{"id":2,"name":"Art"}]`
  })
}

test "a classroom keeps its other needs when just its apps are sent" {
  with_server(() => {
    (lincoln, _) = (add_site("LIN"), add_app("Math"))
    (tom, room) = (lincoln.technician, "/classrooms/{lincoln.classroom}")
    _ = add_tablet(add_cart(lincoln.classroom, 1), "A")
    expect tom.get("{room}/needs").body == `{"apps":[],"settings":[],"student":false}`

    for (body, lacks) in [
      (
        `{"app_ids":[],"settings":["wifi"],"student":true}`,
        `"apps":[],"settings":["wifi"],"student":true`,
      ),
      (`{"app_ids":[1]}`, `"apps":[{"id":1,"name":"Math"}],"settings":["wifi"],"student":true`),
      (`{"app_ids":[],"student":false}`, `"apps":[],"settings":["wifi"],"student":false`),
      (`{"app_ids":[],"settings":[]}`, `"apps":[],"settings":[],"student":false`),
    ] {
      expect tom.put("{room}/needs", body).status() == 204
      expect lincoln.teacher.get("{room}/readiness").json_at("items.0.lacks")
        == "\{{lacks},\"repair\":false}"
    }

    expect lincoln.teacher.get("{room}/readiness").json_at("items.0.is_ready") == "true"
  })
}

test "a classroom's needs have to have app_ids, and no null" {
  with_server(() => {
    (path, needs) =
      ("/classrooms/{add_site("LIN").classroom}/needs", `"settings":["wifi"],"student":true}`)
    expect admin().put(path, `{"app_ids":[],` + needs).status() == 204
    for body in [
      `{"student":false}`,
      `{"app_ids":null}`,
      `{"app_ids":[],"settings":null}`,
      `{"app_ids":[],"student":null}`,
    ] {
      expect admin().put(path, body).status() == 400
    }

    expect admin().get(path).body == `{"apps":[],` + needs
  })
}
