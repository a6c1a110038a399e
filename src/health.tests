import keys
import server/scenarios { anonymous, set_peer, wait }
import ./district { admin, test_keys, with_server }

with scenarios, Keys, keys.KeyChecks = test_keys()

fn health() -> Text {
  reply = anonymous().with_timeout(1s).get("/healthz")
  "{reply.status()} {reply.body}"
}

const up = "200 ok"

// It says nothing of the database.
const down = `503 {"error":"it can't be done now"}`

test "the health check fails while the database refuses connections or is silent" {
  with_server(() => {
    expect health() == up
    set_peer("sql", each(scenarios.PeerResponse.down, :stall))
    wait(15s)
    expect health() == down

    set_peer("sql", :ok)
    wait(15s)
    expect health() == up and admin().get("/tablets").status() == 200
  })
}

// After a failover, new connections work, and the old ones are silent for good.
type State = answering | failed_over | refusing | silent

table Length   | seconds: Int {
  long         | 40
  at_the_limit | 15
  short        | 7
  blip         | 1
}

type Spells = List<(State, Length)> where it.size <= 4

fn enter(state: State) {
  response: scenarios.PeerResponse = match state {
    :answering | :failed_over => :ok
    :refusing => :down
    :silent => :stall
  }

  set_peer("sql", response, optional: true)
  if state is :failed_over {
    expect admin().get("/schools").status() == 200
    scenarios.silence_connections("sql")
  }
}

// A monitor asks every second, or only as each spell ends.
test "the health check is right about any state that has lasted 15 seconds" (
  spells: Spells,
  is_watched: Bool,
) {
  set_time_limit(5m)
  with_server(() => {
    var expected = up, lasted = 15s
    for (state, length) in spells + [(:answering, :at_the_limit)] {
      enter(state)
      right = if state is :refusing | :silent { down } else { up }
      if right != expected or state is :failed_over { lasted = 0s }
      expected = right
      for second in 1..=length.seconds {
        wait(1s)
        lasted += 1s
        if lasted >= 15s and (is_watched or second == length.seconds) {
          expect health() == expected
        }
      }
    }
  })
}
