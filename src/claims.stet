// The routes by which students claim work.
import server/http { Request, Response, SignedIn }
import server/verbs { Verbs }
import ./access
import ./projects
import ./state { database }

pub fn add_routes(edit router: http.Router<Text>) {
  router.write("PUT /projects/:id/claim", add)
  router.write("DELETE /projects/:id/claim", withdraw)
}

fn add(caller: SignedIn<Text>, request: Request, id: Str) -> Response {
  database.write(request, caller, (state, tx) => {
    viewer = access.writer_for(state, tx)
    var project = access.find_project(state, viewer, id)
    viewer.require_qualified_student(project)
    project.add_claim(viewer.id, tx.now)
    state.projects.put(id, project)
    http.json_of(200, projects.summary(viewer, id, project))
  })
}

fn withdraw(caller: SignedIn<Text>, request: Request, id: Str) -> Response {
  database.write(request, caller, (state, tx) => {
    viewer = access.writer_for(state, tx)
    var project = access.find_project(state, viewer, id)
    project.withdraw_claim(viewer.id)
    state.projects.put(id, project)
    http.json_of(200, projects.summary(viewer, id, project))
  })
}
