// Limits on what a request may send, each tried at its edge and just past it.
import json
import keys
import server/scenarios
import ./district { add_app, add_site, admin, test_keys, with_server }

with scenarios, Keys, keys.KeyChecks = test_keys()

test "a cart has 1 to 100 slots" {
  with_server(() => {
    room = add_site("LIN").classroom
    for (slots, status) in [(100, 201), (0, 400), (101, 400)] {
      body = json.object().put("classroom_id", room).put("slots", slots).finish()
      expect admin().post("/carts", body).status() == status
    }
  })
}

test "a name has up to 200 characters, however many bytes they take" {
  with_server(() => {
    room = add_site("LIN").classroom
    for (length, status) in [(200, 201), (201, 400)] {
      body = json.object().put("name", "é".repeat(length)).put("classroom_id", room).finish()
      expect admin().post("/students", body).status() == status
    }
  })
}

test "a classroom needs up to 200 apps" {
  with_server(() => {
    path = "/classrooms/{add_site("LIN").classroom}/needs"
    app_ids = List.filled_by(201, i => add_app("App {i}"))
    for (count, status) in [(200, 204), (201, 400)] {
      body = json.object().put("app_ids", app_ids[..count]).finish()
      expect admin().put(path, body).status() == status
    }
  })
}

fn layer_of(count: Size) -> Text {
  settings = Map.of_pairs(List.filled_by(count, i => ("k{i.zero_pad(3)}", "of {count}")))
  json.object().put("settings", settings).finish()
}

test "a layer has up to 100 settings, and one with more changes nothing" {
  with_server(() => {
    expect admin().put("/settings", layer_of(100)).status() == 204
    expect admin().put("/settings", layer_of(101)).status() == 400
    expect admin().get("/settings").body == layer_of(100)
  })
}
