// The order of a tablet's assignments. A request that waits for another can take effect after one
// that began later. Setting the clock back has the same result, and needs no luck with a race.
import json { Json }
import keys
import server/scenarios { TestClient }
import ./district {
  Site, add_cart, add_classroom, add_site, add_student, add_tablet, admin, check_in, created, lend,
  mark, offer_cart, send_cart, test_keys, with_server,
}
import ./inspection { Condition }

with scenarios, Keys, keys.KeyChecks = test_keys()

data Assignment is Json { student_id: Int, started_at: Moment, ended_at: Moment? }

fn history(client: TestClient, tablet: Int) -> List<Assignment> {
  json.decode<List<Assignment>>(client.get("/tablets/{tablet}/students").json_at("items"))
}

// Returns each start and end, by the position of its assignment and whether it's the end.
fn times(assignments: [Assignment]) -> Map<(Int, Bool), Moment> {
  var found = Map<(Int, Bool), Moment>()
  for i, each in assignments {
    found[(i, false)] = each.started_at
    if each.ended_at is some(at) { found[(i, true)] = at }
  }

  found
}

// Sends one request, and expects the history to show it after all that came before.
fn expect_in_order(tablet: Int, request: fn()) {
  before = history(admin(), tablet)
  request()
  after = history(admin(), tablet)

  (earlier, all) = (times(before), times(after))
  expect earlier.all((event, at) => all.get(event) == some(at))
  added = all.filter_map((event, at) => if earlier.has(event) { none } else { some(at) })
  expect added.all(at => at == added[0] and earlier.values().all(each => each < at))

  // If it stopped working while students had it, it lists exactly those.
  holders = before.filter(each => each.ended_at is none).map(each => each.student_id).sorted()
  shown = admin().get("/tablets/{tablet}")
  if shown.text_at("condition") != "working" and not holders.is_empty() {
    expect holders == List.filled_by(
      shown.int_at("last_students.size"),
      i => shown.int_at("last_students.{i}.student_id"),
    )
  }
}

// Returns the `damaged_ids` and `missing_ids` that say how a cart's one tablet was found.
fn lists_for(tablet: Int, found: Condition) -> (List<Int>, List<Int>) {
  if admin().get("/tablets/{tablet}").text_at("condition") == "missing" { return ([], []) }
  match found {
    :working => ([], [])
    :damaged => ([tablet], [])
    :missing => ([], [tablet])
  }
}

type Student = Int where 1 <= it <= 3

type Step =
  | lend(Student)
  | hand_back(Student)
  | mark(Condition)
  | change_room(is_to_library: Bool, found: Condition)

// Each step says whether the clock is set back before it.
type Steps = List<(Step, Bool)> where it.size <= 8

// The first two students share the tablet to begin with, and it's sent to another school at the
// end.
test "a tablet's starts and ends are in the order of their requests, whatever the clock says" (
  steps: Steps,
  found_at_last: Condition,
) {
  set_time_limit(10m)
  with_server(() => {
    (lincoln, maple) = (add_site("LIN"), add_site("MAP"))
    (tom, library, cart) =
      (lincoln.technician, add_classroom(lincoln, "LIB"), add_cart(lincoln.classroom, 1))
    tablet = add_tablet(cart, "A")
    for room in [lincoln.classroom, library, lincoln.classroom] { _ = add_student(room, "Ann") }

    opening: List<(Step, Bool)> = [(:lend(1), false), (:lend(2), false)]
    for (step, is_clock_set_back) in opening + steps {
      if is_clock_set_back { scenarios.move_clock(-1m) }
      expect_in_order(tablet, () => match step {
        :lend(student) =>
          expect tom.put("/tablets/{tablet}/students/{student}", "").status() is 204 | 409
        :hand_back(student) =>
          expect tom.delete("/tablets/{tablet}/students/{student}").status() is 204 | 404
        :mark(condition) => {
          is_found = condition is not :missing
            and tom.get("/tablets/{tablet}").text_at("condition") == "missing"
          expect mark(tom, tablet, condition.name, if is_found { cart } else { none }).status()
            == 204
        }
        :change_room(is_to_library, found) => {
          room = if is_to_library { library } else { lincoln.classroom }
          (damaged, missing) = lists_for(tablet, found)
          send_cart(cart, lincoln, room, damaged, missing)
        }
      })
    }

    scenarios.move_clock(-1m)
    (damaged, missing) = lists_for(tablet, found_at_last)
    expect_in_order(tablet, () => send_cart(cart, maple, maple.classroom, damaged, missing))
  })
}

test "a new school's times don't follow on from those that it mustn't see" {
  with_server(() => {
    (lincoln, maple) = (add_site("LIN"), add_site("MAP"))
    cart = add_cart(lincoln.classroom, 1)
    (tablet, di) = (add_tablet(cart, "A"), add_student(maple.classroom, "Di"))
    lend(tablet, add_student(lincoln.classroom, "Ann"))
    send_cart(cart, maple, maple.classroom)
    sealed_at = history(admin(), tablet)[0].ended_at else panic("it ended as the tablet left")

    scenarios.move_clock(-1h)
    lend(tablet, di)
    expect history(maple.technician, tablet)[0].started_at < sealed_at - 59m
  })
}
