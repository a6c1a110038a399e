import keys
import server/scenarios
import ./district { add_person, add_school, admin, refusal, test_keys, with_server, with_token }
import ./fixtures { two_rooms }

with scenarios, Keys, keys.KeyChecks = test_keys()

test "only an admin hands out tokens, and can replace or revoke one" {
  with_server(() => {
    lincoln = add_school("LIN")
    (tess, tom) = (add_person("tess", :teacher, lincoln), add_person("tom", :technician, lincoln))
    expect tess.client.get("/schools").text_at("items.0.code") == "LIN"
    expect tom.client.post("/accounts/{tess.id}/token", "").status() == 403
    expect tom.client.post("/accounts", `{"name":"x","role":"admin"}`).status() == 403

    expect admin().post("/accounts/{tess.id}/token", "").status() == 201
    expect tess.client.get("/schools").status() == 401
    expect admin().delete("/accounts/{tom.id}/token").status() == 204
    expect tom.client.get("/schools").status() == 401
    expect refusal(admin().delete("/accounts/1/token")) == "409 first_admin"
  })
}

test "everyone but an admin belongs to a school, whose technician sees its accounts" {
  with_server(() => {
    (lincoln, maple) = (add_school("LIN"), add_school("MAP"))
    expect admin().post("/accounts", `{"name":"x","role":"teacher"}`).status() == 400
    expect admin().post("/accounts", `{"name":"x","role":"admin","school_id":1}`).status() == 400
    expect admin().post("/accounts", `{"name":"x","role":"teacher","school_id":9}`).status() == 404

    (tess, tom) = (add_person("tess", :teacher, lincoln), add_person("tom", :technician, maple))
    expect admin().get("/accounts").int_at("items.size") == 3
    expect tom.client.get("/accounts").int_at("items.size") == 1
    expect tess.client.get("/accounts").status() == 403
  })
}

test "a token is replaced each time that it's asked for, even with the same idempotency key" {
  with_server(() => {
    path = "/accounts/{two_rooms().lincoln.teacher_id}/token"
    with_key = admin().with_header("idempotency-key", "k")
    (first, second) = (with_key.post(path, ""), with_key.post(path, ""))
    expect first.status() == 201 and second.status() == 201
    expect with_token("first", first.text_at("token")).get("/tablets").status() == 401
    expect with_token("second", second.text_at("token")).get("/tablets").status() == 200
    expect refusal(admin().post("/accounts/1/token", "")) == "409 first_admin"
  })
}
