// The routes that end a student's turn or send finished work back, and show what each turn did.
import json { Json }
import server/http { Request, Response, SignedIn, Staff }
import server/members { Members }
import server/saved_state { Tx }
import server/verbs { Verbs }
import ./access
import ./credit { Changes }
import ./project { Project }
import ./records { Handover, Note, Review }
import ./state { database, State }
import ./steps
import ./terms { CheckNumber }
import ./views { Person }

pub fn add_routes(edit router: http.Router<Text>) {
  router.write("POST /projects/:id/hand-in", hand_in)
  router.write("POST /projects/:id/handovers", record)
  router.write("PUT /projects/:id/handovers/:number", correct)
  router.write("POST /projects/:id/reopening", reopen)
  router.read("GET /projects/:id/handovers", list)
}

data HandIn is Json { note: Note = "" }

fn hand_in(caller: SignedIn<Text>, request: Request, id: Str, body: HandIn) -> Response {
  database.write(request, caller, (state, tx) => hand_in_to(edit state, tx, id, body.note))
}

pub fn hand_in_to(edit state: State, tx: Tx, id: Str, note: Note) -> Response {
  steps.apply(edit state, tx, id, (viewer, project) => project.hand_in(viewer.id, note))
}

// The mentor names the student and the number, so that a late or repeated request can't end another
// turn.
data NewHandover is Json {
  student: Text,
  number: Int?,
  passing: List<CheckNumber>,
  note: Note = "",
}

fn record(mentor: Staff<Text>, request: Request, id: Str, body: NewHandover) -> Response {
  claim before Project.record_handover(_, student, number, found, _) {
    student == body.student and number == body.number and found == body.passing
  }

  database.write(request, mentor, (state, tx) => {
    steps.apply(edit state, tx, id, (viewer, project) => {
      viewer.require_impartial_mentor(project)
      review = Review { mentor: viewer.id, at: tx.now, note: body.note }
      project.record_handover(body.student, body.number, body.passing, review)
    })
  })
}

data Correction is Json { passing: List<CheckNumber>, note: Note = "" }

fn correct(
  mentor: Staff<Text>,
  request: Request,
  id: Str,
  number: Int,
  body: Correction,
) -> Response {
  claim before Project.correct_handover(_, _, found, _) { found == body.passing }

  database.write(request, mentor, (state, tx) => {
    steps.apply(edit state, tx, id, (viewer, project) => {
      viewer.require_impartial_mentor(project)
      review = Review { mentor: viewer.id, at: tx.now, note: body.note }
      project.correct_handover(number, body.passing, review)
    })
  })
}

// The mentor gives the number, so that a late or repeated request can't send repaired work back.
data NewReopening is Json { number: Int?, failing: List<CheckNumber>, note: Note = "" }

fn reopen(mentor: Staff<Text>, request: Request, id: Str, body: NewReopening) -> Response {
  claim before Project.reopen(_, number, found, _) {
    number == body.number and found == body.failing
  }

  database.write(request, mentor, (state, tx) => {
    steps.apply(edit state, tx, id, (viewer, project) => {
      viewer.require_impartial_mentor(project)
      review = Review { mentor: viewer.id, at: tx.now, note: body.note }
      project.reopen(body.number, body.failing, review)
    })
  })
}

pub data HandoverView is Json {
  number: Int,
  student: Person,
  student_note: Text,
  mentor: Person,
  mentor_note: Text,
  recorded_at: Moment,
  passing: List<CheckNumber>,
  corrected_from: List<CheckNumber>?,
  gained: List<CheckNumber>,
  broken: List<CheckNumber>,
  repaired: List<CheckNumber>,
}

// `after` is the number of the handover that it followed.
pub data ReopeningView is Json {
  number: Int,
  after: Int,
  failing: List<CheckNumber>,
  mentor: Person,
  mentor_note: Text,
  at: Moment,
}

pub type RewardStatus = open | won | closed
pub RewardStatus is Json

// `after` is the number of the handover that the offer followed.
pub data RewardView {
  number: Int,
  check: CheckNumber,
  amount: Int,
  mentor: Person,
  mentor_note: Text,
  at: Moment,
  after: Int,
  status: RewardStatus,
  winner: Person?,
}

pub RewardView is Json { writes_null = true }

pub data Canceled is Json { mentor: Person, mentor_note: Text, at: Moment }

// `hand_in_note` is the note of a turn that's waiting for a mentor.
pub data History {
  handovers: List<HandoverView>,
  reopenings: List<ReopeningView>,
  rewards: List<RewardView>,
  hand_in_note: Text?,
  canceled: Canceled?,
}

pub History is Json { writes_null = true }

fn list(caller: SignedIn<Text>, request: Request, id: Str) -> History {
  claim if succeeds { history_of returned result }

  everyone = database.members()
  database.read(request, state => history_for(state, everyone, caller, id))
}

pub fn history_for(state: State, everyone: Members, caller: SignedIn<Text>, id: Str) -> History {
  claim before history_of(_, project) { identical(state.projects.row(id), some(project)) }

  history_of(everyone, access.find_as_insider(state, access.viewer_for(state, caller), id))
}

fn history_of(everyone: Members, project: Project) -> History {
  claim result.handovers.size == project.history.size
  claim every turn, shown in result.handovers { shown.describes(project.history, turn) }

  var handovers = List<HandoverView>()
  for turn, did in credit.changes(project.history) {
    handover = project.history[turn]
    handovers.push(HandoverView {
      number: turn + 1,
      student: views.person(everyone, handover.student),
      student_note: handover.student_note,
      mentor: views.person(everyone, handover.review.mentor),
      mentor_note: handover.review.note,
      recorded_at: handover.review.at,
      passing: handover.passing,
      corrected_from: handover.corrected_from,
      gained: did.gained,
      broken: did.broken,
      repaired: did.repaired,
    })
  }

  canceled: Canceled? = if project.stage is :canceled(review) {
    Canceled {
      mentor: views.person(everyone, review.mentor),
      mentor_note: review.note,
      at: review.at,
    }
  } else {
    none
  }

  reopenings = reopenings_in(everyone, project.history)
  rewards = rewards_in(everyone, project)
  History { handovers, reopenings, rewards, hand_in_note: project.hand_in_note(), canceled }
}

fn reopenings_in(everyone: Members, history: [Handover]) -> List<ReopeningView> {
  var reopenings = List<ReopeningView>()
  for turn, handover in history {
    for reopening in handover.reopenings {
      reopenings.push(ReopeningView {
        number: reopenings.size + 1,
        after: turn + 1,
        failing: reopening.failing,
        mentor: views.person(everyone, reopening.review.mentor),
        mentor_note: reopening.review.note,
        at: reopening.review.at,
      })
    }
  }

  reopenings
}

fn rewards_in(everyone: Members, project: Project) -> List<RewardView> {
  wins = project.wins()
  var rewards = List<RewardView>()
  for index, reward in project.rewards {
    winner = wins.first_where(win => win.number == index + 1)?.student
    status: RewardStatus = if winner is not none {
      :won
    } else if project.has_on_offer(reward) {
      :open
    } else {
      :closed
    }

    rewards.push(RewardView {
      number: index + 1,
      check: reward.check,
      amount: reward.amount,
      mentor: views.person(everyone, reward.review.mentor),
      mentor_note: reward.review.note,
      at: reward.review.at,
      after: reward.after,
      status,
      winner: winner.map(student => views.person(everyone, student)),
    })
  }

  rewards
}

spec fn HandoverView.describes(self, history: [Handover], turn: Int) -> Bool {
  0 <= turn < history.size
    and @number == turn + 1
    and @student.id == history[turn].student
    and @passing == history[turn].passing
    and Changes { gained: @gained, broken: @broken, repaired: @repaired }.describes(history, turn)
}
