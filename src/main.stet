// Parallel Run Scorecard: compares the output of an old system with that of its replacement.
// NOTES.md lists the rules that must always hold, and README.md says what checks each of them.
import cores
import settings
import system
import server/config
import server/http
import server/rules
import server/saved_state
import server/saved_state_disk
import ./access { Accounts, Tokens }
import ./group_routes
import ./job_routes
import ./pair_routes
import ./report_routes
import ./rerun_routes
import ./scoring
import ./state { database }
import ./system_routes
import ./tolerance_routes

// Judging a day can take many seconds, and every other write waits for a change to the store. So a
// day is only judged by these, which just read.
claim never uses scoring.tolerated_pairs except [
  report_routes.show_scorecard,
  report_routes.list_days,
  report_routes.show_day,
  rerun_routes.read_basis,
]

fn add_routes(edit router: http.Router<Text>) {
  job_routes.add_routes(edit router)
  system_routes.add_routes(edit router)
  report_routes.add_routes(edit router)
  group_routes.add_routes(edit router)
  pair_routes.add_routes(edit router)
  tolerance_routes.add_routes(edit router)
  rerun_routes.add_routes(edit router)
  router.health("/healthz", () => true)
}

fn settle_accounts(tokens: Tokens) -> Accounts {
  if database.state().accounts is some(saved) { return saved }
  accounts = tokens.first_accounts()
  database.change(rules.no_caller(), (state, tx) => {
    tx.allow_when_full()  // so that a full store still starts, and can be read
    state.accounts = accounts
  })

  accounts
}

fn main() {
  system.private_file_modes()  // so that this machine's other users can't read what it saves
  host = settings.host("HOST") else "127.0.0.1"
  port = settings.port("PORT") else 8080
  tokens = access.read_tokens()
  http_config = http.Config { max_body: 262_144, logged_params: ["job", "day", "id"] }

  // A system may post its records one at a time, each with a key. The keys are kept on disk.
  store_options = saved_state.Options { max_idempotency_keys_per_caller: system.no_limit }

  // Check the settings first, since opening the data may upgrade it, and that can't be undone.
  http_config.validate(host)
  with saved_state.Store = saved_state_disk.open(database, store_options) {
    accounts = settle_accounts(tokens)
    cores.each(config.core_count(port), _ => {
      http.serve(
        host,
        port,
        http_config,
        request => tokens.sign_in(accounts, request),
        http.coded_errors,
        add_routes,
        store: database.upkeep(),
      )
    })
  }
}
