// Every test of requests that are sent at the same time, or while things fail. The script
// test/handing_back.py also races two real servers.
import keys
import tasks
import server/scenarios
import server/test_db
import ./district {
  accept_cart, accept_tablets, add_app, add_cart, add_site, add_student, add_tablet, admin, buy,
  created, give, held, lend, mark, offer_cart, offer_tablets, post_app, post_tablet, set_apps,
  test_keys, users_of, with_server,
}

with scenarios, Keys, keys.KeyChecks = test_keys()

// ## Seats

test "when three schools ask for the district's last seat at once, one gets it" {
  with_server(() => {
    last = buy(add_app("Math"), :district, 1)
    sites = ["LIN", "MAP", "OAK"].map(code => add_site(code))
    ids = sites.map(site => add_tablet(add_cart(site.classroom, 1), "T{site.id}"))
    statuses = tasks.map_index(3, i => give(sites[i].technician, ids[i], last).status())
    expect statuses.sorted() == [204, 409, 409]
  })
}

test "two schools that accept carts at once share the district's last three seats" {
  with_server(() => {
    (lincoln, math) = (add_site("LIN"), add_app("Math"))
    (sites, shared) = ([add_site("MAP"), add_site("OAK")], buy(math, :district, 3))
    offers = sites.map(site => {
      set_apps(site.classroom, [math])
      cart = add_cart(lincoln.classroom, 2)
      for i in 0..2 { _ = add_tablet(cart, "C{cart}T{i}") }
      created(offer_cart(lincoln.technician, cart, site.id))
    })

    statuses = tasks.map_index(
      2,
      i => accept_cart(sites[i].technician, offers[i], sites[i].classroom).status(),
    )
    expect statuses == [200, 200]
    expect admin().get("/licenses/{shared}").int_at("assigned") == 3
  })
}

// ## Slots

test "of four tablets that are registered at once, two get a cart's two slots" {
  with_server(() => {
    lincoln = add_site("LIN")
    cart = add_cart(lincoln.classroom, 2)
    statuses = tasks.map_index(4, i => post_tablet(lincoln.technician, cart, "T{i}").status())
    expect statuses.sorted() == [201, 201, 409, 409]
  })
}

test "of two tablets that are accepted into one free slot at once, one gets it" {
  with_server(() => {
    (lincoln, maple) = (add_site("LIN"), add_site("MAP"))
    (from, to) = (add_cart(lincoln.classroom, 2), add_cart(maple.classroom, 1))
    offers = ["A", "B"].map(
      serial => created(offer_tablets(admin(), [add_tablet(from, serial)], maple.id))
    )
    statuses = tasks.map_index(2, i => accept_tablets(maple.technician, offers[i], to).status())
    expect statuses.sorted() == [200, 409]
    expect lincoln.technician.get("/tablets").int_at("items.size") == 1
  })
}

test "tablets that are found, registered and accepted into a cart at once each get a slot" {
  with_server(() => {
    lincoln = add_site("LIN")
    (tom, from, to) =
      (lincoln.technician, add_cart(lincoln.classroom, 3), add_cart(lincoln.classroom, 4))
    lost = ["A", "B"].map(serial => add_tablet(from, serial))
    for tablet in lost { expect mark(tom, tablet, "missing").status() == 204 }
    id = created(offer_tablets(tom, [add_tablet(from, "C")], lincoln.id))

    statuses = tasks.map_index(4, i => match i {
      0 | 1 => mark(tom, lost[i], "working", to).status()
      2 => accept_tablets(tom, id, to).status()
      else => post_tablet(tom, to, "D").status()
    })

    expect statuses == [204, 204, 200, 201]
    expect tom.get("/tablets?cart_id={to}").int_at("items.size") == 4
  })
}

// ## Transfers

test "a tablet that's offered to two schools at once is promised to one" {
  with_server(() => {
    (lincoln, maple, oak) = (add_site("LIN"), add_site("MAP"), add_site("OAK"))
    cart = add_cart(lincoln.classroom, 1)
    tablet = add_tablet(cart, "A")
    statuses = tasks.map_index(2, i => {
      if i == 0 { return offer_cart(admin(), cart, maple.id).status() }
      offer_tablets(lincoln.technician, [tablet], oak.id).status()
    })

    expect statuses.sorted() == [201, 409]
  })
}

test "a transfer that's accepted and canceled at once ends one way" {
  with_server(() => {
    (lincoln, maple) = (add_site("LIN"), add_site("MAP"))
    cart = add_cart(lincoln.classroom, 1)
    (tablet, id) = (add_tablet(cart, "A"), created(offer_cart(admin(), cart, maple.id)))
    statuses = tasks.map_index(2, i => {
      if i == 0 {
        return accept_cart(maple.technician, id, maple.classroom).status()
      }

      lincoln.technician.post("/transfers/{id}/cancel", "").status()
    })

    school_id = admin().get("/tablets/{tablet}").int_at("school_id")
    expect statuses == if school_id == maple.id { [200, 409] } else { [409, 204] }
  })
}

test "a student or a license that's assigned as the tablet leaves doesn't go with it" {
  with_server(() => {
    (lincoln, maple) = (add_site("LIN"), add_site("MAP"))
    cart = add_cart(lincoln.classroom, 1)
    (tablet, id) = (add_tablet(cart, "A"), created(offer_cart(admin(), cart, maple.id)))
    (ann, license) =
      (add_student(lincoln.classroom, "Ann"), buy(add_app("Math"), :school(lincoln.id), 1))

    // The sender's requests start a little later each time, so that some overlap the acceptance.
    delay = 1ms * each(0, 1, 3)
    statuses = tasks.map_index(3, i => {
      if i == 0 {
        return accept_cart(maple.technician, id, maple.classroom).status()
      }

      scenarios.wait(delay)
      path = if i == 1 { "students/{ann}" } else { "licenses/{license}" }
      lincoln.technician.put("/tablets/{tablet}/{path}", "").status()
    })

    expect statuses[0] == 200 and statuses[1..].all(status => status is 204 | 404)
    expect users_of(maple.technician, tablet).is_empty() and held(tablet).is_empty()
  })
}

test "whatever fails, a transfer happens wholly or not at all, and a retry finishes it once" {
  set_time_limit(10m)
  with_server(() => {
    (lincoln, maple, math) = (add_site("LIN"), add_site("MAP"), add_app("Math"))
    cart = add_cart(lincoln.classroom, 1)
    tablet = add_tablet(cart, "A")
    (lincolns, maples) = (buy(math, :school(lincoln.id), 1), buy(math, :school(maple.id), 2))
    _ = admin().put("/tablets/{tablet}/licenses/{lincolns}", "")
    lend(tablet, add_student(lincoln.classroom, "Ann"))
    set_apps(maple.classroom, [math])
    id = created(offer_cart(admin(), cart, maple.id))

    technician = maple.technician.with_header("idempotency-key", "k")
    _ = simulate(() => accept_cart(technician, id, maple.classroom))
    expect [
      "pending LIN-101-C1-01 [{lincolns}] Ann",
      "accepted MAP-101-C1-01 [{maples}] Ann (ended)",
    ].has(snapshot())

    expect accept_cart(technician, id, maple.classroom).text_at("tablets.0.name") == "MAP-101-C1-01"
    expect summary(tablet) == "MAP-101-C1-01 [{maples}] Ann (ended)"
    expect admin().get("/licenses/{maples}").int_at("assigned") == 1
  })
}

// Returns the only transfer's status, and its tablet's summary. An acceptance whose client was cut
// off may still commit at any moment, so they have to be read in one statement.
fn snapshot() -> Text {
  rows = test_db.rows("""
    select format('%s %s [%s] %s', transfer.status, tablet.name,
      (select string_agg(license_id::text, ', ') from seat),
      (select string_agg(student.name || case when ended_at is null then '' else ' (ended)' end, ', ')
        from assignment join student on student.id = student_id))
    from transfer, tablet
    """)
  rows[0][0] else panic("format returns a text")
}

fn summary(tablet: Int) -> Text {
  name = admin().get("/tablets/{tablet}").text_at("name")
  "{name} {held(tablet)} {users_of(admin(), tablet).join(", ")}"
}

// ## Conditions

test "a tablet that's marked missing and offered at once is one or the other" {
  with_server(() => {
    lincoln = add_site("LIN")
    (tom, tablet) = (lincoln.technician, add_tablet(add_cart(lincoln.classroom, 1), "A"))
    statuses = tasks.map_index(2, i => {
      if i == 0 { return mark(tom, tablet, "missing").status() }
      offer_tablets(tom, [tablet], lincoln.id).status()
    })

    is_missing = tom.get("/tablets/{tablet}").text_at("condition") == "missing"
    expect statuses == if is_missing { [204, 409] } else { [409, 201] }
  })
}

test "a tablet that's marked damaged as it's accepted arrives damaged, or the report is refused" {
  with_server(() => {
    (lincoln, maple, math) = (add_site("LIN"), add_site("MAP"), add_app("Math"))
    (cart, maples) = (add_cart(lincoln.classroom, 1), buy(math, :school(maple.id), 1))
    set_apps(maple.classroom, [math])
    (tablet, id) = (add_tablet(cart, "A"), created(offer_cart(admin(), cart, maple.id)))
    delay = 1ms * each(0, 1, 3)
    statuses = tasks.map_index(2, i => {
      if i == 0 {
        return accept_cart(maple.technician, id, maple.classroom).status()
      }

      scenarios.wait(delay)
      mark(lincoln.teacher, tablet, "damaged").status()
    })

    outcome = admin().get("/transfers/{id}").text_at("tablets.0.outcome")
    expect statuses == if outcome == "damaged" { [200, 204] } else { [200, 404] }
    expect held(tablet) == if outcome == "damaged" { [] } else { [maples] }
  })
}

test "a student or a seat that's given as a tablet stops working doesn't stay on it" {
  with_server(() => {
    lincoln = add_site("LIN")
    (tom, tablet) = (lincoln.technician, add_tablet(add_cart(lincoln.classroom, 1), "A"))
    (ann, license) = (add_student(lincoln.classroom, "Ann"), buy(add_app("Math"), :district, 1))
    (condition, delay) = (each("damaged", "missing"), 1ms * each(0, 1, 3))
    statuses = tasks.map_index(3, i => {
      if i == 0 {
        scenarios.wait(delay)
        return mark(tom, tablet, condition).status()
      }

      path = if i == 1 { "students/{ann}" } else { "licenses/{license}" }
      tom.put("/tablets/{tablet}/{path}", "").status()
    })

    expect statuses[0] == 204 and statuses[1..].all(status => status is 204 | 409)
    expect users_of(tom, tablet) == if statuses[1] == 204 { ["Ann (ended)"] } else { [] }
    expect held(tablet).is_empty()
  })
}

test "a tablet that's read as it's repaired and lent again shows who last had it at one moment" {
  with_server(() => {
    lincoln = add_site("LIN")
    (tom, tablet) = (lincoln.technician, add_tablet(add_cart(lincoln.classroom, 1), "A"))
    (ann, bo) = (add_student(lincoln.classroom, "Ann"), add_student(lincoln.classroom, "Bo"))
    lend(tablet, ann)
    expect mark(tom, tablet, "damaged").status() == 204

    tasks.each_index(3, i => {
      if i == 0 {
        expect mark(tom, tablet, "working").status() == 204
        lend(tablet, bo)
        expect mark(tom, tablet, "missing").status() == 204
        return
      }

      for _ in 0..3 {
        shown = if i == 1 { tom.get("/tablets/{tablet}").body } else { tom.get("/tablets").body }
        expect shown.contains("Ann") == shown.contains("damaged")
        expect shown.contains("Bo") == shown.contains("missing")
      }
    })
  })
}

// ## Apps and needs

test "of two spellings of an app that are sent at once, one is added" {
  with_server(() => {
    replies = tasks.map(["Art", "art"], name => post_app(name))
    expect replies.map(reply => reply.status()).sorted() == [201, 409]
    expect replies.any(reply => reply.contains("name_taken"))
  })
}

test "a classroom's settings and its student are both needed, if they're sent apart at once" {
  with_server(() => {
    path = "/classrooms/{add_site("LIN").classroom}/needs"
    bodies = [
      `{"app_ids":[],"settings":["wifi"]}`,
      `{"app_ids":[],"student":true}`,
      `{"app_ids":[]}`,
    ]
    expect tasks.map_index(3, i => admin().put(path, bodies[i]).status()) == [204, 204, 204]
    expect admin().get(path).body == `{"apps":[],"settings":["wifi"],"student":true}`
  })
}
