import keys
import server/scenarios { anonymous, set_peer, wait }
import ./district { admin, test_keys, with_server }

with scenarios, Keys, keys.KeyChecks = test_keys()

fn health() -> Text {
  reply = anonymous().get("/healthz")
  "{reply.status()} {reply.body}"
}

const up = "200 ok"

// It says nothing of the database.
const down = `503 {"error":"service unavailable"}`

test "the health check fails while the database refuses connections or is silent" {
  with_server(() => {
    expect health() == up
    set_peer("sql", each(scenarios.PeerResponse.down, :stall))
    wait(15s)
    expect health() == down

    set_peer("sql", :ok)
    wait(15s)
    expect health() == up and admin().get("/tablets").status() == 200
  })
}
