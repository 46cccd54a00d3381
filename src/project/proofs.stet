// Proofs about what the steps do together. Nothing calls these functions.
part of project

// A drop never stands in a correction's way, and the project is the same whichever came first.
pub fn a_drop_changes_no_correction(
  project: Project,
  drop: Drop,
  number: Int,
  found: [CheckNumber],
  review: Review,
) -> ProofOnly<Bool> fails nothing {
  require project.stage is not :claimed(_)  // No check is dropped while anyone has a claim.

  claim result

  var early = copy project, late = copy project
  late.drop_check(drop.check, drop.review) catch _ { return proof_only(true) }
  early.correct_handover(number, found, review) catch _ { return proof_only(true) }
  early.drop_check(drop.check, drop.review) catch _ { return proof_only(false) }
  late.correct_handover(number, found, review) catch _ { return proof_only(false) }
  prove early.drops == late.drops and early.rewards == late.rewards and early.terms == late.terms
  prove early.history[number - 1].passing == late.history[number - 1].passing
  prove early.history == late.history
  prove early.stage == late.stage
  proof_only(early == late)
}

// Whatever became of a student's check, a mentor can accept the project between turns, without
// saying that anything passes, and the student then has a share.
pub fn earned_work_can_be_paid(
  take project: Project,
  check: CheckNumber,
  student: Str,
  review: Review,
) -> ProofOnly<Bool> fails nothing {
  require project.stage is :open | :claimed(_) | :complete
  require 1 <= check <= project.terms.checks.size
  require credit.earner(project.history, check) == some(student)

  claim result

  numbers = List.filled_by(project.terms.checks.size, index => index + 1)
  waived = numbers.filter(number => not project.is_dropped(number))
  prove every number in 1..=numbers.size { numbers[number - 1] == number and numbers.has(number) }
  project.accept([], waived, review) catch _ { return proof_only(false) }
  proof_only(project.shares().any(share => share.student == student))
}
