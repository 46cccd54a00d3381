// The one path by which a request changes a project.
import server/http { Response }
import server/saved_state { Tx }
import ./access { Viewer }
import ./project { Project }
import ./state { State }
import ./views

// Takes a step on a project that the caller may see, and returns the caller and the changed
// project.
pub inline fn save<E>(
  edit state: State,
  tx: Tx,
  id: Str,
  step: fn(Viewer, edit Project) fails E,
) -> (Viewer, Project) {
  viewer = access.writer_for(state, tx)
  var project = access.find_project(state, viewer, id)
  step(viewer, edit project)
  state.projects.put(id, project)
  (viewer, project)
}

// The same, but it replies with the project's summary.
pub inline fn apply<E>(
  edit state: State,
  tx: Tx,
  id: Str,
  step: fn(Viewer, edit Project) fails E,
) -> Response {
  (viewer, project) = save(edit state, tx, id, step)
  http.json_of(200, views.summary(tx.members, viewer, id, project))
}
