// Names that are blank, and apps whose names are too alike.
import json
import keys
import tasks
import server/scenarios { Reply }
import ./district { add_app, add_site, add_student, admin, refusal, test_keys, with_server }

with scenarios, Keys, keys.KeyChecks = test_keys()

fn post_app(name: Str) -> Reply {
  admin().post("/apps", json.object().put("name", name).finish())
}

// Adds a school, an account and a student with this name, and returns the statuses.
fn post_others(name: Str, code: Str, classroom: Int) -> List<Int> {
  [
    admin().post("/schools", json.object().put("name", name).put("code", code).finish()),
    admin().post("/accounts", json.object().put("name", name).put("role", "admin").finish()),
    admin()
      .post("/students", json.object().put("name", name).put("classroom_id", classroom).finish()),
  ].map(reply => reply.status())
}

test "an app can't be entered again in another case, or with a space at either end" {
  with_server(() => {
    _ = add_app("Math")
    for twin in ["math", "MATH", "Math ", " math"] {
      reply = post_app(twin)
      expect reply.status() == 409 and refusal(reply) == "409 name_taken"
    }

    for other in ["Math 2", "Ma th"] { expect post_app(other).status() == 201 }
  })
}

test "of two spellings of an app that are sent at once, one is added" {
  with_server(() => {
    replies = tasks.map(["Art", "art"], name => post_app(name))
    expect replies.map(reply => reply.status()).sorted() == [201, 409]
    expect replies.any(reply => reply.contains("name_taken"))
  })
}

test "no name is all spaces, but two students may have the same one" {
  with_server(() => {
    room = add_site("LIN").classroom
    expect post_app("   ").status() == 400 and post_others("   ", "MAP", room) == [400, 400, 400]
    expect add_student(room, "Ann") != add_student(room, "Ann")
  })
}
