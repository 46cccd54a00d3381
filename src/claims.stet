// How students claim work, and how it's given out.
import server/http { Request, Response, SignedIn }
import server/jobs
import server/saved_state { Tx }
import server/verbs { Verbs }
import ./queue { Claimant }
import ./state { database, State }
import ./steps

pub fn add_routes(edit router: http.Router<Text>) {
  router.write("PUT /projects/:id/claim", add)
  router.write("DELETE /projects/:id/claim", withdraw)
  router.background(() => {
    jobs.when_due(database, state => state.projects.times(it => it.claims_close), give_out)
  })
}

fn add(caller: SignedIn<Text>, request: Request, id: Str) -> Response {
  database.write(request, caller, (state, tx) => {
    steps.apply(edit state, tx, id, (viewer, project) => {
      viewer.require_qualified_student(project)
      project.add_claim(viewer.id, tx.now)
    })
  })
}

fn withdraw(caller: SignedIn<Text>, request: Request, id: Str) -> Response {
  database.write(request, caller, (state, tx) => {
    steps.apply(edit state, tx, id, (viewer, project) => project.withdraw_claim(viewer.id))
  })
}

// Runs when a project's claim window ends. Claimants are judged as they are now, and not as they
// were when they claimed.
fn give_out(edit state: State, edit tx: Tx, id: Str) {
  var project = state.projects.get(id) else panic("a project that's due is there")
  qualified = project.claimants().filter(student => state.qualifies(tx.members, student, project))
  claimants = qualified.map(student => Claimant {
    student,
    earned: state.earned_by(student),
    projects_in_hand: state.projects.count_by(it => it.worker, student),
  })

  project.close_claims(queue.first_served(claimants)?.student)
  state.projects.put(id, project)
}
