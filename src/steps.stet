// The one path by which a request changes a project.
import server/http { Response }
import server/saved_state { Tx }
import ./access { Viewer }
import ./project { Project }
import ./state { State }
import ./views

// Takes a step on a project that the caller may see, and replies with its summary.
pub inline fn apply<E>(
  edit state: State,
  tx: Tx,
  id: Str,
  step: fn(Viewer, edit Project) fails E,
) -> Response {
  viewer = access.writer_for(state, tx)
  var project = access.find_project(state, viewer, id)
  step(viewer, edit project)
  state.projects.put(id, project)
  http.json_of(200, views.summary(tx.members, viewer, id, project))
}
