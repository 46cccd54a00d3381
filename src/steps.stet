// The one path by which a request changes a project.
import error
import server/http { Request, Response, Staff }
import server/saved_state { Tx }
import ./access { Viewer }
import ./project { Project }
import ./projects
import ./records { Note, Review }
import ./state { database, State }
import ./views

// How much of the changed project a step replies with.
pub type Reply = summary | whole_project

// Takes a step on a project that the caller may see.
pub inline fn apply(
  edit state: State,
  tx: Tx,
  id: Str,
  reply: Reply,
  step: fn(Viewer, edit Project) fails error.Error,
) -> Response {
  viewer = access.writer_for(state, tx)
  var project = access.find_project(state, viewer, id)
  step(viewer, edit project)
  state.projects.put(id, project)
  match reply {
    :summary => http.json_of(200, views.summary(tx.members, viewer, id, project))
    :whole_project => http.json_of(200, projects.view(tx.members, viewer, id, project))
  }
}

// Takes a step that only a mentor who hasn't worked on the project may take. The step is given a
// review in that mentor's name, with their note.
pub inline fn as_mentor(
  mentor: Staff<Text>,
  request: Request,
  id: Str,
  note: Note,
  reply: Reply,
  step: fn(edit Project, Review) fails error.Error,
) -> Response {
  database.write(request, mentor, (state, tx) => {
    apply(edit state, tx, id, reply, (viewer, project) => {
      viewer.require_impartial_mentor(project)
      step(edit project, Review { mentor: viewer.id, at: tx.now, note })
    })
  })
}
