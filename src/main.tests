// How a scene starts the server, and the tests of the server as a whole. The scenes of each subject
// are in scenes/, and the helpers that they share are in scenes/api.tests.
import server/access_test { Customer }
import server/request_search
import server/scenarios { checkpoint, kill, start }
import ./scenes/api {
  accept, analyst, close, day_in, define, interest_job, manager, send_mismatches, sender,
}

with scenarios

pub const token_settings: List<Text> = [
  "OLD_TOKENS=mainframe:mainframe-secret-token",
  "NEW_TOKENS=replacement:replacement-secret-token",
  "ANALYST_TOKENS=ann:ann-secret-token",
  "MANAGER_TOKENS=max:max-secret-token",
]

pub fn with_server(scene: fn()) { scenarios.run(main, settings: token_settings, scene) }

test "the server won't start if two roles share a token or a name" {
  shared_setting = each("replacement:mainframe-secret-token", "mainframe:another-secret-token")
  with_server(() => {
    kill()
    since = checkpoint()
    start(["NEW_TOKENS={shared_setting}"])
    expect since.exit_codes() == [1]
  })
}

// The whole bank is one customer, so each name that the search gives is a job of its own.
fn set_up_job(job: Str) -> Customer {
  day = day_in(:february, 1, job)
  _ = define(interest_job, job)
  send_mismatches(day)
  _ = close(:old, day, 5)
  _ = accept("amount", "amount", "1", job)
  Customer { people: [analyst(), sender(:old), sender(:new), manager()] }
}

test "no sequence of requests breaks a rule or panics" (seed: request_search.Seed) {
  set_time_limit(5m)
  request_search.run(with_server, seed, set_up_job)
}
