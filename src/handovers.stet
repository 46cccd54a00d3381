// The routes that end a student's turn or send finished work back, and show what each turn did.
import json { Json }
import server/http { Request, Response, SignedIn, Staff }
import server/members { Members }
import server/saved_state { Tx }
import server/verbs { Verbs }
import ./access
import ./history { History }
import ./project { Project }
import ./records { Note }
import ./state { database, State }
import ./steps
import ./terms { CheckNumber }

pub fn add_routes(edit router: http.Router<Text>) {
  router.write("POST /projects/:id/hand-in", hand_in)
  router.write("POST /projects/:id/handovers", record)
  router.write("PUT /projects/:id/handovers/:number", correct)
  router.write("POST /projects/:id/reopening", reopen)
  router.read("GET /projects/:id/handovers", list)
}

data HandIn is Json { note: Note = "" }

fn hand_in(caller: SignedIn<Text>, request: Request, id: Str, body: HandIn) -> Response {
  database.write(request, caller, (state, tx) => hand_in_to(edit state, tx, id, body.note))
}

pub fn hand_in_to(edit state: State, tx: Tx, id: Str, note: Note) -> Response {
  steps.apply(edit state, tx, id, :summary, (viewer, project) => project.hand_in(viewer.id, note))
}

// The mentor names the student and the number, so that a late or repeated request can't end another
// turn.
data NewHandover is Json {
  student: Text,
  number: Int?,
  passing: List<CheckNumber>,
  note: Note = "",
}

fn record(mentor: Staff<Text>, request: Request, id: Str, body: NewHandover) -> Response {
  claim before Project.record_handover(_, student, number, found, _) {
    student == body.student and number == body.number and found == body.passing
  }

  steps.as_mentor(mentor, request, id, body.note, :summary, (project, review) => {
    project.record_handover(body.student, body.number, body.passing, review)
  })
}

data Correction is Json { passing: List<CheckNumber>, note: Note = "" }

fn correct(
  mentor: Staff<Text>,
  request: Request,
  id: Str,
  number: Int,
  body: Correction,
) -> Response {
  claim before Project.correct_handover(_, _, found, _) { found == body.passing }

  steps.as_mentor(mentor, request, id, body.note, :summary, (project, review) => {
    project.correct_handover(number, body.passing, review)
  })
}

// The mentor gives the number, so that a late or repeated request can't send repaired work back.
data NewReopening is Json { number: Int?, failing: List<CheckNumber>, note: Note = "" }

fn reopen(mentor: Staff<Text>, request: Request, id: Str, body: NewReopening) -> Response {
  claim before Project.reopen(_, number, found, _) {
    number == body.number and found == body.failing
  }

  steps.as_mentor(mentor, request, id, body.note, :summary, (project, review) => {
    project.reopen(body.number, body.failing, review)
  })
}

fn list(caller: SignedIn<Text>, request: Request, id: Str) -> History {
  claim if succeeds { history.of returned result }

  everyone = database.members()
  database.read(request, state => history_for(state, everyone, caller, id))
}

pub fn history_for(state: State, everyone: Members, caller: SignedIn<Text>, id: Str) -> History {
  claim before history.of(_, project) { identical(state.projects.row(id), some(project)) }

  history.of(everyone, access.find_as_insider(state, access.viewer_for(state, caller), id))
}
