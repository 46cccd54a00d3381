// The route by which a mentor drops a check that the client no longer wants.
import server/http { Request, Response, Staff }
import server/verbs { Verbs }
import ./project { Project }
import ./steps

pub fn add_routes(edit router: http.Router<Text>) {
  router.write("DELETE /projects/:id/checks/:number", drop)
}

fn drop(mentor: Staff<Text>, request: Request, id: Str, number: Int) -> Response {
  claim before Project.drop_check(_, which, _) { which == number }

  steps.as_mentor(mentor, request, id, note: "", :whole_project, (project, review) => {
    project.drop_check(number, review)
  })
}
