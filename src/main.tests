// These tests run the real server on a simulated network, disk and clock.
import server/scenarios { TestClient, anonymous, as_user, kill, start }

const token_settings: List<Text> = [
  "OLD_TOKENS=mainframe:mainframe-secret-token",
  "NEW_TOKENS=replacement:replacement-secret-token",
  "ANALYST_TOKENS=ann:ann-secret-token",
  "MANAGER_TOKENS=max:max-secret-token",
]

fn with_server(scene: fn()) { scenarios.run(main, settings: token_settings, scene) }

fn client(name: Str) -> TestClient {
  as_user(name).with_header("authorization", "Bearer {name}-secret-token")
}

fn old_system() -> TestClient { client("mainframe") }
fn new_system() -> TestClient { client("replacement") }
fn analyst() -> TestClient { client("ann") }
fn manager() -> TestClient { client("max") }

const interest_job = `
  {"key": ["account"], "clean_days_needed": 2, "fields": {
    "account": {"type": "code"},
    "amount": {"type": "number", "old_places": 2},
    "due": {"type": "date", "old_format": "YYYYMMDD"}}}
  `

test "an analyst defines a job, and it outlasts a crash" with scenarios {
  with_server(() => {
    expect analyst().put("/jobs/interest", interest_job).status() == 201
    kill()
    start([])
    expect analyst().put("/jobs/interest", interest_job).status() == 200
  })
}

test "nobody else defines a job" with scenarios {
  with_server(() => {
    for caller in [old_system(), new_system(), manager()] {
      expect caller.put("/jobs/interest", interest_job).status() == 403
    }

    for caller in [anonymous(), client("stranger")] {
      expect caller.put("/jobs/interest", interest_job).status() == 401
    }
  })
}

test "a job needs a plain name, a key and at least one clean day" with scenarios {
  with_server(() => {
    expect analyst().put("/jobs/a%20b", interest_job).status() == 404
    expect analyst().put("/jobs/a", `{"key":[],"clean_days_needed":2}`).status() == 400
    expect analyst().put("/jobs/a", `{"key":["id"],"clean_days_needed":0}`).status() == 400
  })
}

test "a field needs a known type and format" with scenarios {
  with_server(() => {
    for (part, wrong) in [("code", "money"), ("YYYYMMDD", "%H"), (`places": 2`, `places": 19`)] {
      expect analyst().put("/jobs/a", interest_job.replace(part, wrong)).status() == 400
    }
  })
}
