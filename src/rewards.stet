// The routes by which a mentor offers a reward for a repair, or withdraws it.
import json { Json }
import server/http { Request, Response, Staff }
import server/verbs { Verbs }
import ./project { Project }
import ./records { Note }
import ./reward { Amount }
import ./steps
import ./terms { CheckNumber }

pub fn add_routes(edit router: http.Router<Text>) {
  router.write("POST /projects/:id/rewards", offer)
  router.write("DELETE /projects/:id/rewards/:number", withdraw)
}

data NewReward is Json { check: CheckNumber, amount: Amount, note: Note = "" }

fn offer(mentor: Staff<Text>, request: Request, id: Str, body: NewReward) -> Response {
  claim before Project.offer_reward(_, check, amount, _) {
    check == body.check and amount == body.amount
  }

  steps.as_mentor(mentor, request, id, body.note, :whole_project, (project, review) => {
    project.offer_reward(body.check, body.amount, review)
  })
}

fn withdraw(mentor: Staff<Text>, request: Request, id: Str, number: Int) -> Response {
  claim before Project.withdraw_reward(_, which, _) { which == number }

  steps.as_mentor(mentor, request, id, note: "", :whole_project, (project, review) => {
    project.withdraw_reward(number, review)
  })
}
