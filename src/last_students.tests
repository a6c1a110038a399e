// Who last had a damaged or missing tablet.
import json
import keys
import server/scenarios { TestClient }
import ./district {
  accept_cart, add_cart, add_classroom, add_student, admin, check_in, created, hand_back, ids_at,
  lend, mark, offer_cart, test_keys, with_server,
}
import ./fixtures { FullCart, full_cart }

with scenarios, Keys, keys.KeyChecks = test_keys()

// Bo and then Ann are given A, and Cy and then Bo have had C. Ann still has B, and nobody has had
// D.
fn with_history(take start: FullCart) -> FullCart {
  for student in [start.bo, start.ann] { lend(start.a, student) }
  for student in [start.cy, start.bo] {
    lend(start.c, student)
    hand_back(start.c, student)
  }

  start
}

// Returns a tablet's `last_students` as JSON, or none if it has no such field. Expects the list of
// tablets to show it just the same.
fn last(client: TestClient, tablet: Int) -> Text? {
  (alone, listed) = (client.get("/tablets/{tablet}"), client.get("/tablets"))
  at = ids_at(listed, "items").find(tablet) else panic("the tablet isn't listed")
  expect listed.json_at("items.{at}") == alone.body
  if alone.body.contains("last_students") { alone.json_at("last_students") } else { none }
}

// Returns the `last_students` that would list these lines of a tablet's whole history.
fn lines(tablet: Int, positions: [Int]) -> Text {
  history = admin().get("/tablets/{tablet}/students")
  entries = positions.map(i => {
    json.object()
      .put("student_id", history.int_at("items.{i}.student_id"))
      .put("student_name", history.text_at("items.{i}.student_name"))
      .put("ended_at", history.text_at("items.{i}.ended_at"))
      .finish()
  })

  "[{entries.join(",")}]"
}

test "a shared tablet that's damaged lists all who had it, but only for a manager" {
  with_server(() => {
    FullCart { lincoln, a, b, c, d, .. } = with_history(full_cart())
    expect mark(lincoln.teacher, a, "damaged").status() == 204
    for manager in [lincoln.technician, admin()] {
      shown = manager.get("/tablets/{a}")
      expect [0, 1].map(i => shown.text_at("last_students.{i}.student_name")) == ["Ann", "Bo"]
      expect shown.text_at("last_students.0.ended_at") == shown.text_at("last_students.1.ended_at")
      expect last(manager, a) == lines(a, [1, 0])
      expect manager.get("/tablets?condition=damaged").json_at("items") == "[{shown.body}]"
      expect [b, c, d].all(tablet => last(manager, tablet) is none)
    }

    expect last(lincoln.teacher, a) is none
    for client in [lincoln.teacher, lincoln.technician, admin()] {
      readiness = client.get("/classrooms/{lincoln.classroom}/readiness")
      expect readiness.status() == 200 and not readiness.contains("last_students")
    }
  })
}

test "a repaired tablet lists nobody, and then only its next student once it's missing" {
  with_server(() => {
    FullCart { lincoln, a, cy, .. } = with_history(full_cart())
    tom = lincoln.technician
    expect mark(lincoln.teacher, a, "damaged").status() == 204
    expect mark(tom, a, "working").status() == 204 and last(tom, a) is none

    lend(a, cy)
    expect mark(tom, a, "missing").status() == 204 and last(tom, a) == lines(a, [2])
    expect tom.get("/tablets/{a}").text_at("last_students.0.student_name") == "Cy"
  })
}

test "a tablet that nobody has now lists who handed it back last, if anyone, on every page" {
  with_server(() => {
    FullCart { lincoln, a, b, c, d, .. } = with_history(full_cart())
    (tom, by_bo) = (lincoln.technician, lines(c, [1]))
    scenarios.move_clock(24h * 400)
    expect mark(tom, c, "missing").status() == 204 and mark(tom, d, "damaged").status() == 204
    expect by_bo.contains("Bo") and last(tom, c) == by_bo and last(tom, d) == "[]"

    var after = ""
    for tablet in [a, b, c, d] {
      page = tom.get("/tablets?limit=1&after={after}")
      expect page.json_at("items") == "[{tom.get("/tablets/{tablet}").body}]"
      after = json.parse(page.body).at("next").opt_text() else ""
    }

    expect after.is_empty()
  })
}

test "once a student is removed, the list comes from the assignments that remain" {
  with_server(() => {
    FullCart { lincoln, a, c, d, bo, cy, .. } = with_history(full_cart())
    (tom, by_cy) = (lincoln.technician, lines(c, [0]))
    expect mark(tom, c, "missing").status() == 204
    for tablet in [a, d] { expect mark(tom, tablet, "damaged").status() == 204 }
    by_ann = lines(a, [1])

    expect tom.delete("/students/{bo}").status() == 204
    expect by_cy.contains("Cy") and last(tom, c) == by_cy
    expect by_ann.contains("Ann") and last(tom, a) == by_ann
    expect tom.delete("/students/{cy}").status() == 204
    expect last(tom, c) == "[]" and last(admin(), c) == "[]"
  })
}

test "it's the assignment that ended last that counts, and not the one that began last" {
  with_server(() => {
    FullCart { lincoln, a, ann, .. } = with_history(full_cart())
    hand_back(a, ann)
    expect mark(lincoln.teacher, a, "damaged").status() == 204
    expect lines(a, [0]).contains("Bo") and last(lincoln.technician, a) == lines(a, [0])
  })
}

test "a tablet that's checked in damaged within a school lists its student" {
  with_server(() => {
    FullCart { lincoln, cart, a, b, c, d, .. } = with_history(full_cart())
    (tom, room_102) = (lincoln.technician, add_classroom(lincoln, "102"))
    id = created(offer_cart(tom, cart, lincoln.id))
    reply = check_in(tom, id, "classroom_id", room_102, damaged: [b])
    expect reply.status() == 200 and not reply.contains("last_students")
    expect lines(b, [0]).contains("Ann") and last(tom, b) == lines(b, [0])
    expect [a, c, d].all(tablet => last(tom, tablet) is none)
  })
}

test "a tablet that never arrived lists its student for the sender, even once it's found damaged" {
  with_server(() => {
    FullCart { lincoln, maple, room_204, cart, b, .. } = with_history(full_cart())
    tom = lincoln.technician
    id = created(offer_cart(tom, cart, maple.id))
    expect check_in(maple.technician, id, "classroom_id", room_204, missing: [b]).status() == 200
    (lost, by_ann) = (tom.get("/tablets?condition=missing"), lines(b, [0]))
    expect ids_at(lost, "items") == [b]
    expect by_ann.contains("Ann") and lost.json_at("items.0.last_students") == by_ann

    expect mark(tom, b, "damaged", add_cart(lincoln.classroom, 1)).status() == 204
    expect last(tom, b) == by_ann
  })
}

test "only an admin is told who had a tablet before it came from another school" {
  with_server(() => {
    FullCart { lincoln, maple, room_204, cart, a, b, c, d, .. } = with_history(full_cart())
    expect mark(lincoln.teacher, a, "damaged").status() == 204
    id = created(offer_cart(lincoln.technician, cart, maple.id))
    expect check_in(maple.technician, id, "classroom_id", room_204, damaged: [b, d]).status() == 200
    expect mark(maple.technician, c, "missing").status() == 204
    expect [a, b, c, d].all(tablet => last(maple.technician, tablet) == "[]")
    expect last(admin(), a) == lines(a, [1, 0]) and last(admin(), b) == lines(b, [0])
    expect last(admin(), c) == lines(c, [1]) and last(admin(), d) == "[]"

    // Maple sees its own student until the tablet leaves, and Lincoln then sees neither school's.
    expect mark(maple.technician, b, "working").status() == 204
    lend(b, add_student(room_204, "Di"))
    expect mark(maple.technician, b, "damaged").status() == 204
    expect last(maple.technician, b) == lines(b, [1])
    back = created(offer_cart(maple.technician, cart, lincoln.id))
    expect accept_cart(lincoln.technician, back, lincoln.classroom).status() == 200
    expect last(lincoln.technician, a) == "[]" and last(lincoln.technician, b) == "[]"
    expect last(admin(), b) == lines(b, [1])
  })
}
