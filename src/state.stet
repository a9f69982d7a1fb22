// The stored data, and the rules that every change to it has to pass.
import server/saved_state { Tx }
import server/store
import ./access { Role }
import ./job { Job }

pub type State { pub jobs: store.Table<Text, Job> = store.Table() }
pub State is store.Tables

pub const database = saved_state.Database<State>.new()

pub State is saved_state.Stored {
  fn rules(before: State, after: State, edit tx: Tx) {
    // A new table won't compile until it's listed here.
    State { jobs } = after

    is_analyst = tx.role == Role.analyst.number
    tx.guard_rule(
      "only an analyst defines a job",
      jobs.all_changes(before.jobs, (_, _, _) => is_analyst),
    )
  }
}
