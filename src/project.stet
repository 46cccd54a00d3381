// One project, from the day that it's posted. Each method is one step of its life, and refuses a
// step that comes at the wrong stage. Who may take the step is left to access.stet.
import error
import json { Json }
import ./credit { has_ever_passed }
import ./records { Drop, Handover, Note, Reopening, Review, has_drop }
import ./reward { Amount, Reward, Win, Withdrawal }
import ./shares { Share }
import ./terms { CheckNumber, Terms, in_order }

// A quota on what's stored. It stops new turns, so that one which has begun can always be recorded.
const max_handovers = 200

// This counts every offer, whatever became of it.
const max_rewards = 200

// `students` is in the order that they claimed.
pub data Claims { students: List<Text>, close_at: Moment }

// The shares and wins are stored, so that a later change to the rules can't alter what someone was
// owed.
pub data Acceptance {
  passing: List<CheckNumber>,
  shares: List<Share>,
  review: Review,
  // It's empty in a project that was accepted when a waived check paid nobody.
  waived: List<CheckNumber> = [],
  wins: List<Win> = [],
}

// Whether the check's earner, if it has one, was paid for it.
pub fn Acceptance.pays_for(self, check: CheckNumber, project: Project) -> Bool {
  @passing.has(check) or @waived.has(check) or project.is_dropped(check)
}

pub fn Acceptance.whole_weight(self) -> Int { @shares.sum(share => share.weight) }

pub fn Acceptance.weight_for(self, student: Str) -> Int {
  @shares.sum(share => if share.student == student { share.weight } else { 0 })
}

pub type Stage =
  | open
  | claimed(Claims)
  | in_progress(student: Text)
  | handed_in(student: Text, note: Note)  // It's waiting for a mentor to run the checks.
  | complete                              // Every check passes or is dropped, so no work is left.
  | accepted(Acceptance)
  | canceled(Review)

// The stage as callers see it.
pub type Status = open | in_progress | handed_in | complete | accepted | canceled
pub Status is Json

pub data Project {
  terms: Terms,
  stage: Stage = :open,
  history: List<Handover> = [],
  rewards: List<Reward> = [],
  drops: List<Drop> = [],
}

pub fn Project.status(self) -> Status {
  match @stage {
    :open | :claimed(_) => :open
    :in_progress(_) => :in_progress
    :handed_in(_, _) => :handed_in
    :complete => :complete
    :accepted(_) => :accepted
    :canceled(_) => :canceled
  }
}

// The student whose turn it is.
pub fn Project.worker(self) -> Text? {
  claim (result is not none) == (@stage is :in_progress(_) | :handed_in(_, _))
  claim if @stage is :in_progress(student) { result == some(student) }
  claim if @stage is :handed_in(student, _) { result == some(student) }

  match @stage {
    :in_progress(student) | :handed_in(student, _) => student
    else => none
  }
}

pub fn Project.hand_in_note(self) -> Note? {
  if @stage is :handed_in(_, note) { note } else { none }
}

pub fn Project.was_worked_on_by(self, member: Str) -> Bool {
  @worker() == some(member) or @history.any(handover => handover.student == member)
}

pub fn Project.was_judged_by(self, member: Str) -> Bool {
  claim result == @has_judge(member)

  @history.any(handover => handover.judges().has(member))
    or @rewards.any(each => each.was_judged_by(member))
    or @drops.any(drop => drop.review.mentor == member)
}

pub spec fn Project.has_judge(self, member: Str) -> Bool {
  (any handover in @history { handover.has_judge(member) })
    or (any each in @rewards { each.has_judge(member) })
    or any drop in @drops { drop.review.mentor == member }
}

// There are none until the project is accepted.
pub fn Project.shares(self) -> [Share] {
  if @stage is :accepted(acceptance) { acceptance.shares } else { [] }
}

// Nor is any reward paid until then.
pub fn Project.paid_wins(self) -> [Win] {
  if @stage is :accepted(acceptance) { acceptance.wins } else { [] }
}

// What the project owes the student, for claims. It shares no code with `share_and_rewards_for`.
pub spec fn Project.owes(self, student: Str) -> Int {
  @owes_of_fee(student) + @owes_in_rewards(student)
}

pub spec fn Project.owes_of_fee(self, student: Str) -> Int {
  :accepted(acceptance) = @stage else return 0
  acceptance.shares.filter(share => share.student == student).sum(share => share.amount)
}

pub spec fn Project.owes_in_rewards(self, student: Str) -> Int {
  :accepted(acceptance) = @stage else return 0
  acceptance.wins.filter(win => win.student == student).sum(win => win.amount)
}

pub fn Project.share_and_rewards_for(self, student: Str) -> Int {
  claim result == @owes(student)

  @share_for(student) + @rewards_for(student)
}

pub fn Project.share_for(self, student: Str) -> Int {
  claim result == @owes_of_fee(student)

  @shares().sum(share => if share.student == student { share.amount } else { 0 })
}

pub fn Project.rewards_for(self, student: Str) -> Int {
  claim result == @owes_in_rewards(student)

  @paid_wins().sum(win => if win.student == student { Int(win.amount) } else { 0 })
}

// Whether the check passed at acceptance. Until then, it's whether it passed at the latest
// handover, and hasn't been found failing since.
pub fn Project.passes(self, check: CheckNumber) -> Bool {
  if @stage is :accepted(acceptance) { return acceptance.passing.has(check) }
  @history.last() is some(latest) and latest.still_passing().has(check)
}

// Whether it has been reopened since the latest handover.
pub fn Project.is_reopened(self) -> Bool {
  @history.last() is some(latest) and not latest.reopenings.is_empty()
}

pub fn Project.is_earned(self, check: CheckNumber) -> Bool {
  credit.earner(@history, check) is not none
}

pub fn Project.is_dropped(self, check: CheckNumber) -> Bool {
  claim result == has_drop(@drops, check)

  @drops.any(drop => drop.check == check)
}

pub fn Project.dropped(self) -> List<CheckNumber> {
  claim every check: CheckNumber { result.has(check) == has_drop(@drops, check) }

  @drops.map(drop => drop.check)
}

// Whether a later turn could win this, which is one of the project's rewards.
pub fn Project.has_on_offer(self, offered: Reward) -> Bool {
  @stage is not :accepted(_) | :canceled(_)
    and not @is_dropped(offered.check)
    and offered.is_open(@history)
}

// Returns the amount of the check's open reward, if it has one.
pub fn Project.reward_on(self, check: CheckNumber) -> Amount? {
  claim result == @open_amount(check)

  @rewards.first_where(each => each.check == check and @has_on_offer(each))?.amount
}

pub spec fn Project.open_amount(self, check: CheckNumber) -> Amount? {
  if @stage is :accepted(_) | :canceled(_) {
    none
  } else {
    reward.open_amount(@rewards, @history, @drops, check)
  }
}

// A cancellation closes every reward, even one that had been won.
pub fn Project.wins(self) -> List<Win> {
  match @stage {
    :accepted(acceptance) => acceptance.wins
    :canceled(_) => []
    else => reward.wins(@rewards, @history)
  }
}

pub fn Project.claimants(self) -> List<Text> {
  claim if @stage is :claimed(claims) { result == claims.students } else { result.is_empty() }

  if @stage is :claimed(claims) { claims.students } else { [] }
}

pub fn Project.claims_close_at(self) -> Moment? {
  if @stage is :claimed(claims) { claims.close_at } else { none }
}

// The first claim opens the window in which others may claim too. A repeat keeps its place.
pub fn Project.add_claim(edit self, student: Str, now: Moment) {
  claim succeeds == (old @stage is :open | :claimed(_) and old @history.size < max_handovers)
  claim if succeeds { @stage is :claimed(claims) and claims.students.has(student) }

  if @history.size >= max_handovers {
    fail error.conflict("this project has had too many handovers", code: "too_many_handovers")
  }

  match edit @stage {
    :open => {
      close_at = now + Duration.from_seconds(@terms.claim_window_seconds)
      @stage = :claimed(Claims { students: [student], close_at })
    }
    :claimed(claims) => _ = claims.students.push_unique(student)
    else => fail error.conflict("this project isn't open to claims", code: "not_open")
  }
}

// With no claims left the window ends, so that nobody can run it down unseen.
pub fn Project.withdraw_claim(edit self, student: Str) {
  if not @claimants().has(student) {
    fail error.conflict("you have no claim on this project", code: "not_claimed")
  }

  if edit @stage is :claimed(claims) { claims.students.retain(other => other != student) }
  if @claimants().is_empty() { @stage = :open }
}

// Begins the chosen student's turn. If no claimant still qualifies, the project is open again.
pub fn Project.close_claims(edit self, chosen: Text?) {
  require @stage is :claimed(_)

  @stage = if chosen is some(student) { :in_progress(student) } else { :open }
}

// Asks for a mentor to run the checks. A repeat replaces the note, unless it has none.
pub fn Project.hand_in(edit self, student: Str, take note: Note) {
  @require_turn_of(student)
  if note.is_empty() and @stage is :handed_in(_, _) { return }
  @stage = :handed_in(student, note)
}

// Ends the student's turn. They needn't have handed in, since they may be out of reach.
pub fn Project.record_handover(
  edit self,
  student: Str,
  number: Int?,
  found: [CheckNumber],
  take review: Review,
) {
  claim succeeds
    == ((old self).worker() == some(student)
      and (old self).wants_checks(found)
      and is_next(old @history, student, number))

  // The same handover is never taken again, whatever turns follow.
  claim if succeeds {
    every later: [Handover] { not is_next(@history + later, student, number) }
  }

  claim if succeeds {
    @history.last() is some(latest) and same_checks(latest.passing, found)
  }

  @require_turn_of(student)
  passing = in_order(found)
  @require_wanted(passing, @dropped())
  @require_next_number(student, number)
  student_note: Note = @hand_in_note() else ""
  @set_stage_after(passing)
  @history.push(Handover { student, student_note, passing, review, not_run: @dropped() })
}

// Mends a mentor's mistake. Only the latest handover can be corrected, and only until the next turn
// begins, since that student's pay depends on what was already earned. A reopening ends that too.
// `found` is the turn's whole result, including any checks that have been dropped since.
pub fn Project.correct_handover(edit self, number: Int, found: [CheckNumber], take review: Review) {
  claim succeeds
    == ((old self).is_between_turns()
      and number == old @history.size
      and (old @history).last() is some(latest)
      and latest.reopenings.is_empty()
      and every check in found {
        1 <= check <= @terms.checks.size and not latest.not_run.has(check)
      })

  claim if succeeds {
    @history.last() is some(latest) and same_checks(latest.passing, found)
  }

  if not (1 <= number <= @history.size) { fail error.not_found() }
  if number < @history.size or @worker() is not none {
    fail error.conflict("the next turn has begun, so this handover is final", code: "final")
  }

  if @is_reopened() {
    fail error.conflict("the project was reopened, so this handover is final", code: "final")
  }

  @require_between_turns()
  passing = in_order(found)
  @require_wanted(passing, dropped: @history[number - 1].not_run)
  @set_stage_after(passing)
  edit latest = @history[number - 1]
  if latest.corrected_from is none { latest.corrected_from = latest.passing }
  _ = latest.replaced_mentors.push_unique(latest.review.mentor)
  latest.passing = passing
  latest.review = review
}

// Sends finished work back for repair. The checks that were `found` failing stay with their
// earners.
pub fn Project.reopen(edit self, number: Int?, found: [CheckNumber], take review: Review) {
  claim succeeds
    == (old @stage is :complete
      and not found.is_empty()
      and (old self).wants_checks(found)
      and (number else 1) == records.reopening_count(old @history) + 1)

  // That count never falls, so the same reopening is never taken again.
  claim if succeeds { records.reopening_count(@history) == (number else 1) }
  claim if succeeds {
    @stage is :open
      and @history.last() is some(latest)
      and latest.reopenings.last() is some(reopening)
      and same_checks(reopening.failing, found)
  }

  if @stage is not :complete {
    fail error.conflict("only a complete project can be reopened", code: "not_complete")
  }

  if found.is_empty() {
    fail error.bad_request("name a check that fails", code: "nothing_fails")
  }

  failing = in_order(found)
  @require_wanted(failing, @dropped())
  @require_next_reopening(number)
  @history[@history.size - 1].reopenings.push(Reopening { failing, review })
  @stage = :open
}

// Offers a reward for repairing the check, which the school pays on top of the fee.
pub fn Project.offer_reward(edit self, check: CheckNumber, amount: Amount, take review: Review) {
  claim succeeds
    == ((old self).is_between_turns()
      and (old self).wants_checks([check])
      and has_ever_passed(old @history, check)
      and not (old @history.last() is some(latest) and latest.still_passes(check))
      and (old self).open_amount(check) is none
      and old @rewards.size < max_rewards)
  claim if succeeds {
    @rewards.size == old @rewards.size + 1
      and @rewards.last() is some(offered)
      and offered.check == check
      and offered.amount == amount
  }

  @require_between_turns()
  @require_wanted([check], @dropped())
  if not @is_earned(check) or @passes(check) {
    fail error.conflict("a reward is for an earned check that isn't passing", code: "not_broken")
  }

  if @reward_on(check) is not none {
    fail error.conflict("that check already has an open reward", code: "already_offered")
  }

  if @rewards.size >= max_rewards {
    fail error.conflict("this project has had too many rewards", code: "too_many_rewards")
  }

  follows_reopening = @is_reopened()
  @rewards.push(Reward { check, amount, review, after: @history.size, follows_reopening })
}

// Closes a reward for later turns. That's refused while anyone has a claim, which they may have
// made for its sake.
pub fn Project.withdraw_reward(edit self, number: Int, take review: Review) {
  claim succeeds
    == (1 <= number <= old @rewards.size
      and (old self).is_between_turns()
      and (old @rewards)[number - 1].is_unsettled(old @history)
      and not has_drop(@drops, (old @rewards)[number - 1].check)
      and (old self).claimants().is_empty())
  claim if succeeds { @rewards.get(number - 1)?.withdrawal is not none }

  if not (1 <= number <= @rewards.size) { fail error.not_found() }
  @require_between_turns()
  if not @has_on_offer(@rewards[number - 1]) {
    fail error.conflict("that reward isn't open", code: "not_on_offer")
  }

  @require_no_claims()
  @rewards[number - 1].withdrawal = Withdrawal { after: @history.size, review }
}

// Takes a check out of the work that's wanted. That's refused while anyone has a claim, which they
// may have made for its sake.
pub fn Project.drop_check(edit self, check: CheckNumber, take review: Review) {
  claim succeeds
    == (1 <= check <= @terms.checks.size
      and (old self).is_between_turns()
      and not has_drop(old @drops, check)
      and (any other in 1..=@terms.checks.size {
        other != check and not has_drop(old @drops, other)
      })
      and (old self).claimants().is_empty())
  claim if succeeds { @drops == old @drops + [Drop { check, review }] }
  claim if succeeds {
    if @is_done() { @stage is :complete } else { @stage == old @stage }
  }

  // It changes nothing that a share or a win follows from.
  claim @terms == old @terms and @history == old @history and @rewards == old @rewards

  if not (1 <= check <= @terms.checks.size) { fail error.not_found() }
  @require_between_turns()
  if @is_dropped(check) {
    fail error.conflict("that check has already been dropped", code: "already_dropped")
  }

  if every other in 1..=@terms.checks.size { other == check or @is_dropped(other) } {
    fail error.conflict("every other check has been dropped", code: "last_check")
  }

  @require_no_claims()
  @drops.push(Drop { check, review })
  if @history.last() is some(latest) and @is_completed_by(latest.still_passing()) {
    @stage = :complete
  }
}

// A drop never stands in a correction's way, and the project is the same whichever came first.
pub fn a_drop_changes_no_correction(
  project: Project,
  drop: Drop,
  number: Int,
  found: [CheckNumber],
  review: Review,
) -> ProofOnly<Bool> fails nothing {
  require project.stage is not :claimed(_)  // No check is dropped while anyone has a claim.

  claim result

  var early = copy project, late = copy project
  late.drop_check(drop.check, drop.review) catch _ { return proof_only(true) }
  early.correct_handover(number, found, review) catch _ { return proof_only(true) }
  early.drop_check(drop.check, drop.review) catch _ { return proof_only(false) }
  late.correct_handover(number, found, review) catch _ { return proof_only(false) }
  prove early.drops == late.drops and early.rewards == late.rewards and early.terms == late.terms
  prove early.history[number - 1].passing == late.history[number - 1].passing
  prove early.history == late.history
  prove early.stage == late.stage
  proof_only(early == late)
}

// Divides the fee over the checks that were earned, and pays the rewards that were won. This can't
// be undone, so an earned check that wasn't `found` passing has to be named in `waived`, unless it
// was dropped. It pays its earner either way.
pub fn Project.accept(edit self, found: [CheckNumber], waived: [CheckNumber], take review: Review) {
  claim if succeeds { @wants_checks(found) and @wants_checks(waived) }
  claim if succeeds {
    @stage is :accepted(acceptance)
      and same_checks(acceptance.passing, found)
      and same_checks(acceptance.waived, waived)
  }

  // An earned check only fails if it's waived or dropped. At least one was earned, and each that
  // passes pays someone.
  claim if succeeds {
    every check in 1..=@terms.checks.size {
      if has_ever_passed(@history, check) {
        found.has(check) or waived.has(check) or has_drop(@drops, check)
      }
    }
  }

  claim if succeeds {
    @has_earned_check() and every check in found { has_ever_passed(@history, check) }
  }

  // A mentor who says of each earned check that it passes, or else waives it, isn't refused.
  claim if (old self).is_between_turns()
      and (old self).has_earned_check()
      and (old self).wants_checks(found)
      and (old self).wants_checks(waived)
      and (every check in found {
        has_ever_passed(old @history, check) and not waived.has(check)
      })
      and (every check in 1..=@terms.checks.size {
        if has_ever_passed(old @history, check) {
          found.has(check) or waived.has(check) or has_drop(@drops, check)
        }
      }) {
    succeeds
  }

  @require_between_turns()
  (passing, failing) = (in_order(found), in_order(waived))
  @require_wanted(passing + failing, @dropped())
  if failing.any(check => passing.has(check)) {
    fail error.bad_request("a check can't be both passing and waived", code: "waived_and_passing")
  }

  for check in 1..=@terms.checks.size {
    if @is_dropped(check) { continue }
    if passing.has(check) and not @is_earned(check) {
      fail error.conflict("a passing check has never passed at a handover", code: "not_earned")
    }

    if @is_earned(check) and not passing.has(check) and not failing.has(check) {
      fail error.conflict("an earned check is neither passing nor waived", code: "not_waived")
    }
  }

  paid = shares.credits(@terms.checks, @history)
  if paid.is_empty() {
    fail error.conflict("no check was earned, so there's nothing to accept", code: "nothing_passes")
  }

  divided = shares.divide(@terms.fee, paid)
  wins = reward.wins(@rewards, @history)
  @stage = :accepted(Acceptance { passing, waived: failing, shares: divided, wins, review })
}

// Whatever became of a student's check, a mentor can accept the project between turns, without
// saying that anything passes, and the student then has a share.
pub fn earned_work_can_be_paid(
  take project: Project,
  check: CheckNumber,
  student: Str,
  review: Review,
) -> ProofOnly<Bool> fails nothing {
  require project.stage is :open | :claimed(_) | :complete
  require 1 <= check <= project.terms.checks.size
  require credit.earner(project.history, check) == some(student)

  claim result

  numbers = List.filled_by(project.terms.checks.size, index => index + 1)
  waived = numbers.filter(number => not project.is_dropped(number))
  prove every number in 1..=numbers.size { numbers[number - 1] == number and numbers.has(number) }
  project.accept([], waived, review) catch _ { return proof_only(false) }
  proof_only(project.shares().any(share => share.student == student))
}

// For a client who withdraws. There's no fee, so nobody is paid.
pub fn Project.cancel(edit self, take review: Review) {
  @require_between_turns()
  @stage = :canceled(review)
}

fn Project.require_between_turns(self) {
  match @stage {
    :open | :claimed(_) | :complete => {}
    :in_progress(_) | :handed_in(_, _) => {
      fail error.conflict("record the current student's handover first", code: "turn_under_way")
    }
    :accepted(_) | :canceled(_) => fail error.conflict("this project has ended", code: "ended")
  }
}

fn Project.require_no_claims(self) {
  if not @claimants().is_empty() {
    fail error.conflict("a student has a claim on this project", code: "claims_waiting")
  }
}

fn Project.is_completed_by(self, passing: [CheckNumber]) -> Bool {
  every check in 1..=@terms.checks.size { passing.has(check) or @is_dropped(check) }
}

// Claims that are waiting are kept, unless there's no work left for them.
fn Project.set_stage_after(edit self, passing: [CheckNumber]) {
  if @is_completed_by(passing) {
    @stage = :complete
  } else if @stage is not :claimed(_) {
    @stage = :open
  }
}

fn Project.require_turn_of(self, student: Str) {
  if @worker() != some(student) {
    fail error.conflict("that student isn't working on this project", code: "not_their_turn")
  }
}

// Without a number, a handover can only mean the student's first turn.
fn Project.require_next_number(self, student: Str, number: Int?) {
  if number is some(given) and given != @history.size + 1 {
    fail error.conflict("that isn't the next handover's number", code: "wrong_number")
  }

  if number is none and @history.any(handover => handover.student == student) {
    fail error.conflict("a student's later handovers need a number", code: "number_needed")
  }
}

// Without a number, a reopening can only mean the project's first.
fn Project.require_next_reopening(self, number: Int?) {
  so_far = @history.sum(handover => handover.reopenings.size)
  if number is some(given) and given != so_far + 1 {
    fail error.conflict("that isn't the next reopening's number", code: "wrong_number")
  }

  if number is none and so_far > 0 {
    fail error.conflict("a project's later reopenings need a number", code: "number_needed")
  }
}

// Refuses a list that names an unknown check, or else one that's among those `dropped`.
fn Project.require_wanted(self, checks: [CheckNumber], dropped: [CheckNumber]) {
  claim succeeds
    == every check in checks { 1 <= check <= @terms.checks.size and not dropped.has(check) }

  if checks.any(check => not (1 <= check <= @terms.checks.size)) {
    fail error.bad_request("this project has no check with that number", code: "unknown_check")
  }

  if checks.any(check => dropped.has(check)) {
    fail error.bad_request("a check with that number has been dropped", code: "dropped_check")
  }
}

spec fn same_checks(a: [CheckNumber], b: [CheckNumber]) -> Bool {
  (every check in a { b.has(check) }) and every check in b { a.has(check) }
}

spec fn Project.wants_checks(self, numbers: [CheckNumber]) -> Bool {
  every number in numbers {
    1 <= number <= @terms.checks.size and not has_drop(@drops, number)
  }
}

spec fn is_next(history: [Handover], student: Str, number: Int?) -> Bool {
  if number is some(given) {
    given == history.size + 1
  } else {
    every handover in history { handover.student != student }
  }
}

spec fn Project.is_between_turns(self) -> Bool { @stage is :open | :claimed(_) | :complete }

spec fn Project.has_earned_check(self) -> Bool {
  any check in 1..=@terms.checks.size { has_ever_passed(@history, check) }
}

spec fn Project.is_done(self) -> Bool {
  @history.last() is some(latest) and every check in 1..=@terms.checks.size {
    latest.still_passes(check) or has_drop(@drops, check)
  }
}
