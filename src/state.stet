// The stored data, and the rules that every change to it has to pass.
import server/saved_state { Tx }
import server/store
import ./access { Role }
import ./project { Project }

pub type State { pub projects: store.Table<Text, Project> = store.Table() }
pub State is store.Tables

pub const database = saved_state.Database<State>.new()

pub State is saved_state.Stored {
  keeps_members = true

  fn rules(before: State, after: State, edit tx: Tx) {
    State { projects } = after  // A new table won't compile until it's listed here.

    posted_by_mentor = projects.all_changes(before.projects, (_, was, _) => {
      was is not none or tx.role >= Role.mentor.rank
    })

    tx.guard_rule("only a mentor posts a project", posted_by_mentor)
  }
}
