import keys
import server/scenarios { anonymous }
import ./district { admin, refusal, test_keys, with_server }

with scenarios, Keys, keys.KeyChecks = test_keys()

test "the admin adds schools, each with a code of its own" {
  with_server(() => {
    lincoln = `{"code":"LIN","name":"Lincoln"}`
    expect anonymous().post("/schools", lincoln).status() == 401
    expect admin().post("/schools", lincoln).status() == 201
    expect refusal(admin().post("/schools", lincoln)) == "409 code_taken"
    expect admin().post("/schools", `{"code":"L-N","name":"Lincoln"}`).status() == 400
  })
}
