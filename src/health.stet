// Whether the database can be reached. It's asked in the background, so that a monitor is answered
// at once even if the database is silent.
import tasks
import server/db
import server/http

// An outage shows within `max_silence`, and its end within `pause` and two of `time_to_answer`.
// Each has to be under 15 s.
const pause = 2s
const time_to_answer = 4s
const max_silence = 10s

pub locked port Pulse = LastAnswer { record, is_recent }

pub type LastAnswer { at: MonotonicTime }

// Call it once the database has been migrated, which counts as its first answer.
pub fn LastAnswer.new() -> LastAnswer { LastAnswer { at: Clock.monotonic() } }

fn LastAnswer.record(edit self, now: MonotonicTime) { @at = now }
fn LastAnswer.is_recent(self, now: MonotonicTime) -> Bool { now - @at < max_silence }

pub fn add_routes(edit router: http.Router<Text>) {
  router.background(keep_asking)
  router.health("/healthz", () => Pulse.is_recent(Clock.monotonic()))
}

// It has a connection of its own, so that it never waits behind requests.
fn keep_asking() {
  with db.Pool = db.new_pool() {
    while tasks.sleep(pause) is :woke {
      _ = tasks.limit_waits(time_to_answer, () => db.one<Int>("select 1")) catch _ { continue }
      Pulse.record(Clock.monotonic())
    }
  }
}
