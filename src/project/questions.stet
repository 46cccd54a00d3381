// What can be asked of a project: its stage, its people, its checks and its rewards.
part of project

pub fn Project.status(self) -> Status {
  match @stage {
    :open | :claimed(_) => :open
    :in_progress(_) => :in_progress
    :handed_in(_, _) => :handed_in
    :complete => :complete
    :accepted(_) => :accepted
    :canceled(_) => :canceled
  }
}

pub fn Project.claimants(self) -> List<Text> {
  claim if @stage is :claimed(claims) { result == claims.students } else { result.is_empty() }

  if @stage is :claimed(claims) { claims.students } else { [] }
}

pub fn Project.claims_close_at(self) -> Moment? {
  if @stage is :claimed(claims) { claims.close_at } else { none }
}

// The student whose turn it is.
pub fn Project.worker(self) -> Text? {
  claim (result is not none) == (@stage is :in_progress(_) | :handed_in(_, _))
  claim if @stage is :in_progress(student) { result == some(student) }
  claim if @stage is :handed_in(student, _) { result == some(student) }

  match @stage {
    :in_progress(student) | :handed_in(student, _) => student
    else => none
  }
}

pub fn Project.hand_in_note(self) -> Note? {
  if @stage is :handed_in(_, note) { note } else { none }
}

// Whether it has been reopened since the latest handover.
pub fn Project.is_reopened(self) -> Bool {
  @history.last() is some(latest) and not latest.reopenings.is_empty()
}

pub fn Project.was_worked_on_by(self, member: Str) -> Bool {
  @worker() == some(member) or @history.any(handover => handover.student == member)
}

pub fn Project.was_judged_by(self, member: Str) -> Bool {
  claim result == @has_judge(member)

  @history.any(handover => handover.judges().has(member))
    or @rewards.any(each => each.was_judged_by(member))
    or @drops.any(drop => drop.review.mentor == member)
}

pub spec fn Project.has_judge(self, member: Str) -> Bool {
  (any handover in @history { handover.has_judge(member) })
    or (any each in @rewards { each.has_judge(member) })
    or any drop in @drops { drop.review.mentor == member }
}

// Whether the check passed at acceptance. Until then, it's whether it passed at the latest
// handover, and hasn't been found failing since.
pub fn Project.passes(self, check: CheckNumber) -> Bool {
  if @stage is :accepted(acceptance) { return acceptance.passing.has(check) }
  @history.last() is some(latest) and latest.still_passing().has(check)
}

pub fn Project.is_earned(self, check: CheckNumber) -> Bool {
  credit.earner(@history, check) is not none
}

pub fn Project.is_dropped(self, check: CheckNumber) -> Bool {
  claim result == has_drop(@drops, check)

  @drops.any(drop => drop.check == check)
}

pub fn Project.dropped(self) -> List<CheckNumber> {
  claim every check: CheckNumber { result.has(check) == has_drop(@drops, check) }

  @drops.map(drop => drop.check)
}

fn Project.is_completed_by(self, passing: [CheckNumber]) -> Bool {
  every check in 1..=@terms.checks.size { passing.has(check) or @is_dropped(check) }
}

// Whether every check passed at the latest handover and still does, or has been dropped.
spec fn Project.is_done(self) -> Bool {
  @history.last() is some(latest) and every check in 1..=@terms.checks.size {
    latest.still_passes(check) or has_drop(@drops, check)
  }
}

// Whether a later turn could win this, which is one of the project's rewards.
pub fn Project.has_on_offer(self, offered: Reward) -> Bool {
  @stage is not :accepted(_) | :canceled(_)
    and not @is_dropped(offered.check)
    and offered.is_left_open_by(@history)
}

// Returns the amount of the check's open reward, if it has one.
pub fn Project.reward_on(self, check: CheckNumber) -> Amount? {
  claim result == @open_amount(check)

  @rewards.first_where(each => each.check == check and @has_on_offer(each))?.amount
}

pub spec fn Project.open_amount(self, check: CheckNumber) -> Amount? {
  if @stage is :accepted(_) | :canceled(_) {
    none
  } else {
    reward.open_amount(@rewards, @history, @drops, check)
  }
}

// A cancellation closes every reward, even one that had been won.
pub fn Project.wins(self) -> List<Win> {
  match @stage {
    :accepted(acceptance) => acceptance.wins
    :canceled(_) => []
    else => reward.wins(@rewards, @history)
  }
}
