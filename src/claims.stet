// How students claim work, and how it's given out.
import server/http { Request, Response, SignedIn }
import server/jobs
import server/members { Members }
import server/saved_state { Tx }
import server/verbs { Verbs }
import ./project { Project }
import ./queue { Claimant }
import ./state { database, State }
import ./steps

pub fn add_routes(edit router: http.Router<Text>) {
  router.write("PUT /projects/:id/claim", add)
  router.write("DELETE /projects/:id/claim", withdraw)
  router.background(() => {
    jobs.when_due(database, state => state.projects.times(it => it.claims_close), give_out)
  })
}

fn add(caller: SignedIn<Text>, request: Request, id: Str) -> Response {
  database.write(request, caller, (state, tx) => add_in(edit state, tx, id))
}

pub fn add_in(edit state: State, tx: Tx, id: Str) -> Response {
  steps.apply(edit state, tx, id, :summary, (viewer, project) => {
    viewer.require_qualified_student(project)
    project.add_claim(viewer.id, tx.now)
  })
}

fn withdraw(caller: SignedIn<Text>, request: Request, id: Str) -> Response {
  database.write(request, caller, (state, tx) => withdraw_in(edit state, tx, id))
}

pub fn withdraw_in(edit state: State, tx: Tx, id: Str) -> Response {
  steps.apply(edit state, tx, id, :summary, (viewer, project) => project.withdraw_claim(viewer.id))
}

// Runs when a project's claim window ends.
fn give_out(edit state: State, edit tx: Tx, id: Str) {
  var project = state.projects.get(id) else panic("a project that's due is there")
  is_due = project.claims_close_at() is some(close_at) and close_at <= tx.now
  if not is_due { panic("the job only runs once the claim window has ended") }

  project.close_claims(next_worker(state, tx.members, project))
  state.projects.put(id, project)
}

// Claimants are judged as they are now, and not as they were when they claimed.
pub fn next_worker(state: State, everyone: Members, project: Project) -> Text? {
  spec students = project.claimants()
  claim (result is none)
    == every student in students { not state.qualifies(everyone, student, project) }
  claim if result is some(chosen) {
    students.has(chosen) and state.qualifies(everyone, chosen, project)
  }

  claim if result is some(chosen) {
    every other in students {
      if state.qualifies(everyone, other, project) {
        state.total_owed(chosen) <= state.total_owed(other)
      }
    }
  }

  queue.first_served(contenders(state, everyone, project))?.student
}

pub fn contenders(state: State, everyone: Members, project: Project) -> List<Claimant> {
  spec students = project.claimants().filter(student => state.qualifies(everyone, student, project))
  claim result.size == students.size and every i, each in result {
    each.student == students[i]
      and each.earned == state.total_owed(students[i])
      and each.projects_in_hand == state.projects.count_by(it => it.worker, students[i])
  }

  qualified = project.claimants().filter(student => state.qualifies(everyone, student, project))
  qualified.map(student => Claimant {
    student,
    earned: state.earned_by(student),
    projects_in_hand: state.projects.count_by(it => it.worker, student),
  })
}
