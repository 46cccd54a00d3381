// The route by which a mentor drops a check that the client no longer wants.
import server/http { Request, Response, Staff }
import server/verbs { Verbs }
import ./project { Project }
import ./projects
import ./records { Review }
import ./state { database }
import ./steps

pub fn add_routes(edit router: http.Router<Text>) {
  router.write("DELETE /projects/:id/checks/:number", drop)
}

fn drop(mentor: Staff<Text>, request: Request, id: Str, number: Int) -> Response {
  claim before Project.drop_check(_, which, _) { which == number }

  database.write(request, mentor, (state, tx) => {
    (judge, changed) = steps.save(edit state, tx, id, (viewer, project) => {
      viewer.require_impartial_mentor(project)
      project.drop_check(number, Review { mentor: viewer.id, at: tx.now })
    })

    http.json_of(200, projects.view(tx.members, judge, id, changed))
  })
}
