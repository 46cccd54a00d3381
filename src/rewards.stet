// The routes by which a mentor offers a reward for a repair, or withdraws it.
import json { Json }
import server/http { Request, Response, Staff }
import server/verbs { Verbs }
import ./project { Project }
import ./projects
import ./records { Note, Review }
import ./reward { Amount }
import ./state { database }
import ./steps
import ./terms { CheckNumber }

pub fn add_routes(edit router: http.Router<Text>) {
  router.write("POST /projects/:id/rewards", offer)
  router.write("DELETE /projects/:id/rewards/:number", withdraw)
}

data NewReward is Json { check: CheckNumber, amount: Amount, note: Note = "" }

fn offer(mentor: Staff<Text>, request: Request, id: Str, body: NewReward) -> Response {
  claim before Project.offer_reward(_, check, amount, _) {
    check == body.check and amount == body.amount
  }

  database.write(request, mentor, (state, tx) => {
    (judge, changed) = steps.save(edit state, tx, id, (viewer, project) => {
      viewer.require_impartial_mentor(project)
      review = Review { mentor: viewer.id, at: tx.now, note: body.note }
      project.offer_reward(body.check, body.amount, review)
    })

    http.json_of(200, projects.view(tx.members, judge, id, changed))
  })
}

fn withdraw(mentor: Staff<Text>, request: Request, id: Str, number: Int) -> Response {
  claim before Project.withdraw_reward(_, which, _) { which == number }

  database.write(request, mentor, (state, tx) => {
    (judge, changed) = steps.save(edit state, tx, id, (viewer, project) => {
      viewer.require_impartial_mentor(project)
      project.withdraw_reward(number, Review { mentor: viewer.id, at: tx.now })
    })

    http.json_of(200, projects.view(tx.members, judge, id, changed))
  })
}
