// Names that are blank, and apps whose names are too alike.
import json
import keys
import tasks
import server/scenarios { Reply }
import ./district {
  add_app, add_site, add_student, admin, post_app, refusal, test_keys, with_server,
}

with scenarios, Keys, keys.KeyChecks = test_keys()

// Adds a school, an account and a student with this name, and returns the statuses.
fn post_others(name: Str, code: Str, classroom: Int) -> List<Int> {
  [
    admin().post("/schools", json.object().put("name", name).put("code", code).finish()),
    admin().post("/accounts", json.object().put("name", name).put("role", "admin").finish()),
    admin()
      .post("/students", json.object().put("name", name).put("classroom_id", classroom).finish()),
  ].map(reply => reply.status())
}

test "an app can't be entered again in another case, or with a space at either end" {
  with_server(() => {
    _ = add_app("Math")
    for twin in ["math", "MATH", "Math ", " math"] {
      reply = post_app(twin)
      expect reply.status() == 409 and refusal(reply) == "409 name_taken"
    }

    for other in ["Math 2", "Ma th"] { expect post_app(other).status() == 201 }
  })
}

test "no name is all spaces, but two students may have the same one" {
  with_server(() => {
    room = add_site("LIN").classroom
    expect post_app("   ").status() == 400 and post_others("   ", "MAP", room) == [400, 400, 400]
    expect add_student(room, "Ann") != add_student(room, "Ann")
  })
}

// A name is made of a few pieces, so that two are often alike. Each has a twin that it counts as.
table Piece    | text: Str | counts_as: Str {
  space        | " "       | " "
  a            | "a"       | "a"
  big_a        | "A"       | "a"
  z            | "z"       | "z"
  big_z        | "Z"       | "z"
  accented     | "é"       | "é"
  big_accented | "É"       | "É"
  tab          | "\t"      | "\t"
}

type Spelling = List<Piece> where it.size <= 3
type Spellings = List<Spelling> where it.size <= 8

// Returns what has to differ between two apps' names. It's empty for a blank one.
fn essence(spelling: Spelling) -> List<Text> {
  first = spelling.find_where(piece => piece is not :space) else return []
  last = spelling.find_last_where(piece => piece is not :space) else return []
  spelling[first..last + 1].map(piece => "{piece.counts_as}")
}

fn try_names(spellings: [Spelling]) {
  with_server(() => {
    room = add_site("LIN").classroom
    var taken = Set<List<Text>>(), apps = List<Text>()
    for i, spelling in spellings {
      (name, key) = (spelling.map(piece => piece.text).join(""), essence(spelling))
      expected = if key.is_empty() { 400 } else if taken.has(key) { 409 } else { 201 }
      expect post_app(name).status() == expected
      expect post_others(name, "S{i}", room)
        .all(status => status == if key.is_empty() { 400 } else { 201 })
      if expected == 201 {
        taken.add(key)
        apps.push(name)
      }
    }

    listed = admin().get("/apps")
    expect List.filled_by(listed.int_at("items.size"), i => listed.text_at("items.{i}.name"))
      == apps
  })
}

test "a name is refused only if it's blank or an app's twin, and is saved as it was sent" (
  spellings: Spellings,
) {
  set_time_limit(5m)
  try_names(spellings)
}

test "every name of one or two pieces is refused or saved in that way" {
  pairs = Piece.all.flat_map(first => Piece.all.map(second => Spelling([first, second])))
  try_names(pairs + Piece.all.map(piece => Spelling([piece])))
}
