// The query parameters that a route takes, and those that it refuses.
import keys
import server/db
import server/scenarios { Reply, anonymous }
import server/test_db
import ./access { User }
import ./api { Paging }
import ./district {
  admin, check_in, created, ids_at, offer_cart, outcomes, test_keys, users_of, with_id, with_server,
}
import ./fixtures { FullCart, TwoRooms, full_cart, two_rooms }
import ./health
import ./main

with scenarios, Keys, keys.KeyChecks = test_keys()

fn is_refused_for(name: Str, reply: Reply) -> Bool {
  reply.status() == 400 and reply.text_at("error").starts_with(name)
}

test "an acceptance with missing_ids in its URL is refused, and changes nothing" {
  with_server(() => {
    FullCart { lincoln, maple, room_204, cart, b, .. } = full_cart()
    id = created(offer_cart(lincoln.technician, cart, maple.id))
    (path, body) = ("/transfers/{id}/accept?missing_ids={b}", with_id("classroom_id", room_204))
    expect is_refused_for("missing_ids", maple.technician.post(path, body))
    expect maple.technician.get("/transfers/{id}").text_at("transfer.status") == "pending"
    expect users_of(lincoln.technician, b) == ["Ann"]

    expect check_in(maple.technician, id, "classroom_id", room_204, missing: [b]).status() == 200
    expect outcomes(maple.technician, id) == "arrived missing arrived arrived"
  })
}

test "a read is refused for a parameter that's misspelled, or is another route's" {
  with_server(() => {
    FullCart { lincoln, maple, room_204, cart, a, b, .. } = full_cart()
    (tom, id) = (lincoln.technician, created(offer_cart(lincoln.technician, cart, maple.id)))
    preview = "/transfers/{id}/preview?classroom_id={room_204}&missing_id={b}"
    expect is_refused_for("missing_id", maple.technician.get(preview))
    expect is_refused_for("classroom_id", tom.get("/tablets?classroom_id=1"))
    expect is_refused_for("state", tom.get("/transfers?state=pending"))
    expect is_refused_for("cart_id", tom.get("/tablets/{a}?cart_id=1"))

    filtered = "/tablets?cart_id={cart}&condition=working&limit=1"
    page = tom.get(filtered)
    expect ids_at(page, "items") == [a]
    expect ids_at(tom.get("{filtered}&after={page.text_at("next")}"), "items") == [b]
    expect anonymous().get("/tablets?classroom_id=1").status() == 401
    expect anonymous().get("/healthz?x=1").status() == 200
  })
}

// Returns the method and the path of each route, including any that's added later, with `id` for
// each id.
fn routes(id: Str) -> List<(Text, Text)> {
  scenarios.served_routes()
    .filter(((_, pattern)) => pattern != "/healthz")
    .map(((method, pattern)) => (method, scenarios.fill_in_path(pattern, [id])[0]))
}

// Returns the parameters that any route takes, including one that's added later.
fn every_parameter() -> Set<Text> {
  with db.Pool = db.new_pool(), db.Db = test_db.of_scene(), health.Pulse = health.LastAnswer() {
    Set.of(Strict(main.add_routes).taken.values().flat_map(names => names))
  }
}

// "!" isn't a value of any parameter, so a route that reads one has to refuse it too.
test "no route ignores a parameter, whichever other route takes it" {
  with_server(() => {
    FullCart { lincoln, maple, cart, .. } = full_cart()
    _ = created(offer_cart(lincoln.technician, cart, maple.id))
    names = every_parameter()
    expect names.has("missing_ids")
    for (method, path) in routes("1") {
      client = if path.ends_with("/preview") { maple.technician } else { admin() }
      for name in names.keys() + ["id"] {
        expect is_refused_for(name, client.call(method, "{path}?{name}=!", ""))
      }
    }
  })
}

test "every route refuses an unknown parameter after a bad token, and before it looks at any row" {
  with_server(() => {
    FullCart { lincoln, maple, cart, .. } = full_cart()
    _ = created(offer_cart(lincoln.technician, cart, maple.id))
    before = test_db.read_rows()

    // The first id is always Lincoln's, and nothing has the second.
    for (method, path) in routes("1") + routes("99") {
      for client in [admin(), maple.technician, lincoln.teacher] {
        expect client.call(method, "{path}?x=1", "").body
          == `{"error":"x: isn't a parameter of this route","code":"unknown_name","field":"x"}`
      }

      for stranger in [
        anonymous(),
        anonymous().with_header("authorization", "Bearer {"0".repeat(43)}"),
      ] {
        expect stranger.call(method, "{path}?x=1", "").status() == 401
      }
    }

    expect test_db.read_rows() == before
  })
}

test "a parameter is refused however it's written, and wherever it comes" {
  with_server(() => {
    for (query, name) in [
      ("x", "x"),
      ("x=", "x"),
      ("limit=1&x=1", "x"),
      ("&x=1&limit=1", "x"),
      ("%78=1", "x"),
      ("Limit=1", "Limit"),
      ("limit%20=1", "limit "),
      ("limit%5B%5D=1", "limit[]"),
      ("?limit=1", "?limit"),
      ("=1", ""),
    ] {
      expect is_refused_for(name, admin().get("/schools?{query}"))
      expect admin().call("HEAD", "/schools?{query}", "").status() == 400
    }
  })
}

test "each route still takes its own parameters" {
  with_server(() => {
    _ = full_cart()
    for target in [
      "/schools?", "/accounts?", "/apps?", "/classrooms?", "/licenses?", "/tablets/2/students?",
      "/classrooms/1/readiness?", "/carts?classroom_id=1&", "/students?classroom_id=1&",
      "/tablets?cart_id=1&serial=A&condition=working&", "/transfers?status=pending&",
    ] {
      for method in ["GET", "HEAD"] {
        expect admin().call(method, "{target}limit=1&after=", "").status() == 200
      }
    }

    expect admin().get("/apps?%6cimit=1&").int_at("items.size") == 1
    expect admin().get("/settings?").status() == 200
  })
}

test "carts and students are filtered by classroom, within the caller's reach" {
  with_server(() => {
    TwoRooms { lincoln, maple, room_102, cart_2, bo, .. } = two_rooms()
    for (list, expected) in [("/carts", cart_2), ("/students", bo)] {
      target = "{list}?classroom_id={room_102}"
      expect ids_at(lincoln.technician.get(target), "items") == [expected]
      for outsider in [lincoln.teacher, maple.technician] {
        reply = outsider.get(target)
        expect reply.status() == 200 and reply.json_at("items") == "[]"
      }
    }
  })
}

test "an empty parameter counts as left out, apart from limit" {
  with_server(() => {
    TwoRooms { lincoln, a, b, .. } = two_rooms()
    for query in ["cart_id=", "serial=&condition=", "after="] {
      expect ids_at(lincoln.technician.get("/tablets?{query}"), "items") == [a, b]
    }

    expect is_refused_for("limit", lincoln.technician.get("/tablets?limit="))
  })
}

test "a refusal names the first unknown parameter, or one that's sent twice" {
  with_server(() => {
    tom = two_rooms().lincoln.technician
    for (query, field) in [("y=1&x=1", "y"), ("cart_id=1&cart_id=2", "cart_id")] {
      reply = tom.get("/tablets?{query}")
      expect reply.status() == 400 and reply.text_at("field") == field
    }
  })
}

data Search is http.Query { word: Text? = none, color: Text? = none }

fn search(_: User, edit _tx: Tx, _id: Int, _search: Search, _paging: Paging) {}

test "a new route takes its handler's query fields, and none if it isn't added with get" {
  with_server(() => {
    with db.Pool = db.new_pool(), db.Db = test_db.of_scene() {
      strict = Strict(router => {
        router.get("GET /noted/:id", search)
        router.query("GET /forgotten/:id", search)
        router.change("POST /noted/:id", search)
      })

      expect strict.taken.keys() == ["GET /noted/:id"]
      expect strict.taken["GET /noted/:id"].sorted() == ["after", "color", "limit", "word"]
    }
  })
}
