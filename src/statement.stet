// Explains each share of an accepted project, in figures and in words.
import error
import json { Json }
import server/members { Members }
import ./credit { Changes }
import ./project { Acceptance, Project }
import ./records { Handover }
import ./reward { Win }
import ./terms { CheckNumber, Fee, in_order }
import ./views { Person }

pub data Statement is Json {
  fee: Fee,
  passing: List<CheckNumber>,
  // The weight that the fee was divided over. Despite its name, which callers rely on, it includes
  // the waived and dropped checks that were paid for.
  passing_weight: Int,
  accepted_by: Person,
  accepted_at: Moment,
  mentor_note: Text,
  shares: List<Explained>,
}

// `paid_for` and `lost` divide up the checks that the student gained. One is only lost in a project
// that was accepted when a waived check paid nobody.
pub data Explained is Json {
  student: Person,
  amount: Int,
  reward: Int,  // The total of their rewards, which isn't part of `amount`.
  weight: Int,
  paid_for: List<CheckNumber>,
  lost: List<CheckNumber>,
  broke: List<CheckNumber>,
  repaired: List<CheckNumber>,
  explanation: Text = "",
}

// Everyone who took a turn is listed, in the order that they began, even if they're owed nothing.
pub fn of(everyone: Members, project: Project) -> Statement {
  claim succeeds == (project.stage is :accepted(_))
  claim if succeeds {
    project.stage is :accepted(acceptance)
      and result.fee == project.terms.fee
      and result.passing == acceptance.passing
      and result.passing_weight == acceptance.shares.sum(share => share.weight)
      and every shown in result.shares { shown.describes(project, acceptance) }
  }

  claim if succeeds {
    result.shares.map(shown => shown.student.id) == workers(project.history)
  }

  :accepted(acceptance) = project.stage
    else fail error.conflict("this project hasn't been accepted", code: "not_accepted")
  changes = credit.changes(project.history)
  shares = workers(project.history).map(student => {
    did = changes_by(student, project.history, changes)
    explain(views.person(everyone, student), did, project, acceptance)
  })

  Statement {
    fee: project.terms.fee,
    passing: acceptance.passing,
    passing_weight: acceptance.whole_weight(),
    accepted_by: views.person(everyone, acceptance.review.mentor),
    accepted_at: acceptance.review.at,
    mentor_note: acceptance.review.note,
    shares,
  }
}

// The figures are the stored ones, and the checks are the ones that `shares.credits` goes by.
spec fn Explained.describes(self, project: Project, acceptance: Acceptance) -> Bool {
  student = @student.id
  history = project.history
  @amount == project.owes_of_fee(student)
    and @reward == project.owes_in_rewards(student)
    and @weight
      == acceptance.shares.filter(share => share.student == student).sum(share => share.weight)
    and every check: CheckNumber {
      is_theirs = credit.earner(history, check) == some(student)
      is_paid = acceptance.passing.has(check)
        or acceptance.waived.has(check)
        or records.has_drop(project.drops, check)
      @paid_for.has(check) == (is_theirs and is_paid)
        and @lost.has(check) == (is_theirs and not is_paid)
        and @broke.has(check) == has_broken(student, history, check)
        and @repaired.has(check) == has_repaired(student, history, check)
    }
}

spec fn is_all_done_by(student: Str, history: [Handover], did: Changes) -> Bool {
  every check: CheckNumber {
    did.gained.has(check) == (credit.earner(history, check) == some(student))
      and did.broken.has(check) == has_broken(student, history, check)
      and did.repaired.has(check) == has_repaired(student, history, check)
  }
}

spec fn has_broken(student: Str, history: [Handover], check: CheckNumber) -> Bool {
  any turn, handover in history {
    handover.student == student and credit.is_break(history, turn, check)
  }
}

spec fn has_repaired(student: Str, history: [Handover], check: CheckNumber) -> Bool {
  any turn, handover in history {
    handover.student == student and credit.is_repair(history, turn, check)
  }
}

fn workers(history: [Handover]) -> List<Text> {
  claim result.all_distinct(student => student)
  claim every student: Text {
    result.has(student) == history.any(handover => handover.student == student)
  }

  var students = List<Text>()
  for handover in history { _ = students.push_unique(handover.student) }
  students
}

// Puts together the `changes` of all the student's turns.
fn changes_by(student: Str, history: [Handover], changes: [Changes]) -> Changes {
  proved require changes.size == history.size
    and every turn, did in changes { did.describes(history, turn) }

  claim is_all_done_by(student, history, result)

  var all = Changes {}
  for turn, did in changes {
    invariant every check: CheckNumber {
      all.gained.has(check) == any i in 0..turn {
        history[i].student == student and changes[i].gained.has(check)
      }
    }

    invariant every check: CheckNumber {
      all.broken.has(check) == any i in 0..turn {
        history[i].student == student and changes[i].broken.has(check)
      }
    }

    invariant every check: CheckNumber {
      all.repaired.has(check) == any i in 0..turn {
        history[i].student == student and changes[i].repaired.has(check)
      }
    }

    if history[turn].student != student { continue }
    all.gained.extend(did.gained)
    all.broken.extend(did.broken)
    all.repaired.extend(did.repaired)
  }

  prove every check: CheckNumber {
    all.gained.has(check) == (credit.earner(history, check) == some(student))
  }

  all
}

fn explain(student: Person, did: Changes, project: Project, acceptance: Acceptance) -> Explained {
  proved require is_all_done_by(student.id, project.history, did)

  claim result.student == student and result.describes(project, acceptance)

  paid_for = in_order(did.gained.filter(check => acceptance.pays_for(check, project)))
  lost = in_order(did.gained.filter(check => not acceptance.pays_for(check, project)))

  prove every check: CheckNumber {
    lost.has(check) == (did.gained.has(check) and not acceptance.pays_for(check, project))
  }

  var explained = Explained {
    student,
    amount: project.share_for(student.id),
    reward: project.rewards_for(student.id),
    weight: acceptance.weight_for(student.id),
    paid_for,
    lost,
    broke: in_order(did.broken),
    repaired: in_order(did.repaired),
  }

  explained.explanation = in_words(explained, project, acceptance)
  explained
}

fn in_words(share: Explained, project: Project, acceptance: Acceptance) -> Text {
  (fee, whole_weight) = (project.terms.fee, acceptance.whole_weight())
  var sentences = List<Text>()
  if share.paid_for.is_empty() {
    sentences.push("Wasn't the first to pass any accepted check, so the share is 0.")
  } else {
    sentences.push("Was the first to pass {listed(share.paid_for)}.")
    sentences.push("That's {share.weight} of the {whole_weight} in weight that was accepted.")
    sentences.push(
      "That part of the fee of {fee} is {share.amount}{rounding(share, fee, whole_weight)}."
    )
  }

  waived = share.paid_for.filter(check => acceptance.waived.has(check))
  if not waived.is_empty() {
    sentences.push("That includes {listed(waived)}, which the mentor waived at acceptance.")
  }

  dropped = share.paid_for.filter(check => project.is_dropped(check))
  if not dropped.is_empty() {
    sentences.push("That includes {listed(dropped)}, which a mentor later dropped.")
  }

  if not share.lost.is_empty() {
    sentences.push(
      "Also gained {listed(share.lost)}, which failed at acceptance and so paid nobody."
    )
  }

  if not share.broke.is_empty() { sentences.push("Broke {listed(share.broke)}.") }
  if not share.repaired.is_empty() {
    sentences.push("Repaired {listed(share.repaired)}.")
    sentences.push(what_repairs_add(acceptance.wins.filter(win => win.student == share.student.id)))
  }

  sentences.join(" ")
}

fn what_repairs_add(wins: [Win]) -> Text {
  if wins.is_empty() {
    return "A repair adds nothing, since a check stays with whoever passed it first."
  }

  won = wins.map(win => "Won a reward of {win.amount} for check {win.check}.").join(" ")
  "{won} The school pays rewards on top of the fee."
}

fn rounding(share: Explained, fee: Fee, whole_weight: Int) -> Str {
  (paid, exact) = (i128(share.amount) * whole_weight, i128(fee) * share.weight)
  if paid > exact { ", rounded up" } else if paid < exact { ", rounded down" } else { "" }
}

fn listed(checks: [CheckNumber]) -> Text {
  numbers = checks.map(check => "{check}").join(", ")
  if checks.size == 1 { "check {numbers}" } else { "checks {numbers}" }
}
