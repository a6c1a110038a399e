import json
import keys
import server/scenarios
import ./district {
  add_cart, add_classroom, add_site, add_student, add_tablet, admin, lend, refusal, test_keys,
  users_of, with_id, with_server,
}

with scenarios, Keys, keys.KeyChecks = test_keys()

test "a teacher sees who has a tablet now, and the technician also who had it" {
  with_server(() => {
    lincoln = add_site("LIN")
    tablet = add_tablet(add_cart(lincoln.classroom, 1), "A")
    (ann, bo) = (add_student(lincoln.classroom, "Ann"), add_student(lincoln.classroom, "Bo"))
    for student in [ann, ann, bo] {
      expect lincoln.teacher.put("/tablets/{tablet}/students/{student}", "").status() == 204
    }

    expect lincoln.teacher.delete("/tablets/{tablet}/students/{ann}").status() == 204
    expect lincoln.teacher.delete("/tablets/{tablet}/students/{ann}").status() == 404
    expect users_of(lincoln.teacher, tablet) == ["Bo"]
    expect users_of(lincoln.technician, tablet) == ["Ann (ended)", "Bo"]

    expect lincoln.technician.delete("/students/{ann}").status() == 204
    expect users_of(admin(), tablet) == ["Bo"]
  })
}

test "students stay within their school, and a teacher sees only their own" {
  with_server(() => {
    (lincoln, maple) = (add_site("LIN"), add_site("MAP"))
    tablet = add_tablet(add_cart(lincoln.classroom, 1), "A")
    (ann, cy) = (add_student(lincoln.classroom, "Ann"), add_student(maple.classroom, "Cy"))
    lend(tablet, ann)
    expect lincoln.technician.put("/tablets/{tablet}/students/{cy}", "").status() == 404
    expect refusal(admin().put("/tablets/{tablet}/students/{cy}", "")) == "409 other_school"
    expect maple.technician.get("/tablets/{tablet}/students").status() == 404
    expect maple.technician.delete("/tablets/{tablet}/students/{ann}").status() == 404

    path = "/students/{ann}/classroom"
    expect refusal(admin().put(path, with_id("classroom_id", maple.classroom)))
      == "409 other_school"
    expect lincoln.teacher.get("/students").int_at("items.size") == 1
    expect lincoln.technician.put(path, with_id("classroom_id", add_classroom(lincoln, "LIB")))
        .status()
      == 204
    expect lincoln.teacher.get("/students").int_at("items.size") == 0
  })
}

test "a tablet's students are paged oldest first, with no id that would count hidden ones" {
  with_server(() => {
    lincoln = add_site("LIN")
    tablet = add_tablet(add_cart(lincoln.classroom, 1), "A")
    (ann, bo) = (add_student(lincoln.classroom, "Ann"), add_student(lincoln.classroom, "Bo"))
    for student in [bo, ann, bo] {
      lend(tablet, student)
      expect admin().delete("/tablets/{tablet}/students/{student}").status() == 204
    }

    var after = ""
    for student in [bo, ann, bo] {
      page = lincoln.technician.get("/tablets/{tablet}/students?limit=1&after={after}")
      expect page.int_at("items.0.student_id") == student and not page.body.contains(`"id"`)
      after = json.parse(page.body).at("next").opt_text() else ""
    }

    expect after.is_empty()
  })
}
