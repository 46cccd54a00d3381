// The stored data, and the rules that every change to it has to pass.
import server/saved_state { Tx }
import server/store
import ./access { Role }
import ./project { Project }
import ./terms { Skill }

pub type Skills = List<Skill> where it.size <= 100

pub data ProjectIndexes {
  claims_close: store.Due,
  worker: store.Index<Text>,
  paid: store.Index<Text>,
}

pub ProjectIndexes is store.Indexes<Text, Project> {
  fn add_keys(edit self, _id: Text, project: Project) {
    @claims_close.add(project.claims_close_at())
    if project.worker() is some(student) { @worker.add(student) }
    for share in project.shares() { @paid.add(share.student) }
  }
}

pub type State {
  pub projects: store.Table<Text, Project, store.InMemory, ProjectIndexes> = store.Table(),
  pub skills: store.Table<Text, Skills> = store.Table(),  // by member
}

pub State is store.Tables

pub fn State.skills_of(self, member: Str) -> Skills { @skills.get(member) else [] }

pub fn State.qualifies(self, student: Str, project: Project) -> Bool {
  project.terms.is_met_by(@skills_of(student))
}

// This is added up from the shares each time, so that there's no second total to get out of step.
pub fn State.earned_by(self, student: Str) -> Int {
  var earned = 0
  for row in @projects.all_with_key(it => it.paid, student) {
    earned += row.value().amount_for(student)
  }

  earned
}

pub const database = saved_state.Database<State>.new()

pub State is saved_state.Stored {
  keeps_members = true

  fn rules(before: State, after: State, edit tx: Tx) {
    State { projects, skills } = after  // A new table won't compile until it's listed here.

    posted_by_mentor = projects.all_changes(before.projects, (_, was, _) => {
      was is not none or tx.role >= Role.mentor.rank
    })

    tx.guard_rule("only a mentor posts a project", posted_by_mentor)

    skills_by_mentor = skills.all_changes(before.skills, (_, _, _) => tx.role >= Role.mentor.rank)
    tx.guard_rule("only a mentor records skills", skills_by_mentor)
  }
}
