// Explains each share of an accepted project, in figures and in words.
import json { Json }
import server/members { Members }
import ./credit { CheckNumber, Changes }
import ./project { Acceptance, Project }
import ./terms { Fee }
import ./views { Person }

pub data Statement is Json {
  fee: Fee,
  passing: List<CheckNumber>,
  passing_weight: Int,
  accepted_by: Person,
  accepted_at: Moment,
  mentor_note: Text,
  shares: List<Explained>,
}

// `paid_for` and `lost` are the checks that the student gained, which passed at acceptance and
// which didn't.
pub data Explained is Json {
  student: Person,
  amount: Int,
  weight: Int,
  paid_for: List<CheckNumber>,
  lost: List<CheckNumber>,
  broke: List<CheckNumber>,
  repaired: List<CheckNumber>,
  explanation: Text = "",
}

// Everyone who took a turn is listed, in the order that they began, even if they're owed nothing.
pub fn of(everyone: Members, project: Project, acceptance: Acceptance) -> Statement {
  fee = project.terms.fee
  passing_weight = acceptance.shares.sum(share => share.weight)
  var shares = List<Explained>()
  for student, did in changes_by_student(project) {
    share = acceptance.share_of(student)
    var explained = Explained {
      student: views.person(everyone, student),
      amount: share?.amount else 0,
      weight: share?.weight else 0,
      paid_for: did.gained.filter(check => acceptance.passing.has(check)).sorted(),
      lost: did.gained.filter(check => not acceptance.passing.has(check)).sorted(),
      broke: Set.of(did.broken).keys().sorted(),
      repaired: Set.of(did.repaired).keys().sorted(),
    }

    explained.explanation = in_words(explained, fee, passing_weight)
    shares.push(explained)
  }

  Statement {
    fee,
    passing: acceptance.passing,
    passing_weight,
    accepted_by: views.person(everyone, acceptance.review.mentor),
    accepted_at: acceptance.review.at,
    mentor_note: acceptance.review.note,
    shares,
  }
}

fn changes_by_student(project: Project) -> Map<Text, Changes> {
  var by_student = Map<Text, Changes>()
  for turn, did in credit.changes(project.history) {
    edit all = by_student.get_or_insert(project.history[turn].student, Changes {})
    all.gained.extend(did.gained)
    all.broken.extend(did.broken)
    all.repaired.extend(did.repaired)
  }

  by_student
}

fn in_words(share: Explained, fee: Fee, passing_weight: Int) -> Text {
  var sentences = List<Text>()
  if share.paid_for.is_empty() {
    sentences.push("Wasn't the first to pass any accepted check, so the share is 0.")
  } else {
    sentences.push("Was the first to pass {listed(share.paid_for)}.")
    sentences.push("That's {share.weight} of the {passing_weight} in weight that was accepted.")
    sentences.push(
      "That part of the fee of {fee} is {share.amount}{rounding(share, fee, passing_weight)}."
    )
  }

  if not share.lost.is_empty() {
    sentences.push(
      "Also gained {listed(share.lost)}, which failed at acceptance and so paid nobody."
    )
  }

  if not share.broke.is_empty() { sentences.push("Broke {listed(share.broke)}.") }
  if not share.repaired.is_empty() {
    sentences.push(
      "Repaired {listed(share.repaired)}. A repair adds nothing, since a check stays with whoever passed it first."
    )
  }

  sentences.join(" ")
}

fn rounding(share: Explained, fee: Fee, passing_weight: Int) -> Str {
  (paid, exact) = (i128(share.amount) * passing_weight, i128(fee) * share.weight)
  if paid > exact { ", rounded up" } else if paid < exact { ", rounded down" } else { "" }
}

fn listed(checks: [CheckNumber]) -> Text {
  numbers = checks.map(check => "{check}").join(", ")
  if checks.size == 1 { "check {numbers}" } else { "checks {numbers}" }
}
