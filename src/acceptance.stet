// The routes that end a project, and show how its fee was divided.
import json { Json }
import server/http { Request, Response, SignedIn, Staff }
import server/members { Members }
import server/verbs { Verbs }
import ./access
import ./project { Project }
import ./records { Note }
import ./state { database, State }
import ./statement { Statement }
import ./steps
import ./terms { CheckNumber }

pub fn add_routes(edit router: http.Router<Text>) {
  router.write("POST /projects/:id/acceptance", accept)
  router.write("POST /projects/:id/cancellation", cancel)
  router.read("GET /projects/:id/shares", show_shares)
}

data NewAcceptance is Json {
  passing: List<CheckNumber>,
  waived: List<CheckNumber> = [],
  note: Note = "",
}

fn accept(mentor: Staff<Text>, request: Request, id: Str, body: NewAcceptance) -> Response {
  claim before Project.accept(_, found, waived, _) {
    found == body.passing and waived == body.waived
  }

  steps.as_mentor(mentor, request, id, body.note, :summary, (project, review) => {
    project.accept(body.passing, body.waived, review)
  })
}

data Cancellation is Json { note: Note = "" }

fn cancel(mentor: Staff<Text>, request: Request, id: Str, body: Cancellation) -> Response {
  steps.as_mentor(mentor, request, id, body.note, :summary, (project, review) => {
    project.cancel(review)
  })
}

fn show_shares(caller: SignedIn<Text>, request: Request, id: Str) -> Statement {
  claim if succeeds { statement.of returned result }

  everyone = database.members()
  database.read(request, state => statement_for(state, everyone, caller, id))
}

pub fn statement_for(
  state: State,
  everyone: Members,
  caller: SignedIn<Text>,
  id: Str,
) -> Statement {
  claim before statement.of(_, project) { identical(state.projects.row(id), some(project)) }

  statement.of(everyone, access.find_as_insider(state, access.viewer_for(state, caller), id))
}
