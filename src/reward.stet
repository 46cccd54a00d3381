// Follows each reward for a repair through a project's handovers, to say who won it.
//
// Only what mentors did is stored. Whether a reward is open, won or closed is worked out from the
// handovers each time, so that it follows their corrections.
import ./credit { Changes, CheckNumber, Handover, Review }

// In the same unit as a fee.
pub type Amount = Int where 1 <= it <= 1_000_000_000_000

// In both of these, `after` is how many handovers the project had at the time.
pub data Withdrawal { after: Size, review: Review }

pub data Reward {
  check: CheckNumber,
  amount: Amount,
  review: Review,
  after: Size,
  follows_reopening: Bool,  // Whether the project had been reopened since that handover.
  withdrawal: Withdrawal? = none,
}

// `number` is the reward's place in its project's list, counting from 1.
pub data Win { number: Int, check: CheckNumber, amount: Amount, student: Text }

// Whether the member offered or withdrew it.
pub fn Reward.was_judged_by(self, member: Str) -> Bool {
  claim result == @has_judge(member)

  @review.mentor == member
    or (@withdrawal is some(withdrawal) and withdrawal.review.mentor == member)
}

pub spec fn Reward.has_judge(self, member: Str) -> Bool {
  @review.mentor == member or @withdrawal?.review.mentor == some(member)
}

// Whether a correction shows that the check was passing at the offer. A reopening that came after
// the offer doesn't change that.
fn Reward.was_needless(self, history: [Handover]) -> Bool {
  not @follows_reopening and history.get(@after - 1) is some(latest) and latest.passing.has(@check)
}

// Returns the first turn that passed the check while the reward was on offer.
fn Reward.settling_turn(self, history: [Handover]) -> Int? {
  if @was_needless(history) { return none }
  for turn, handover in history {
    if @withdrawal is some(withdrawal) and turn >= withdrawal.after { break }
    if turn >= @after and handover.passing.has(@check) { return turn }
  }

  none
}

// Whether a later turn could win it, if the project hasn't ended.
pub fn Reward.is_open(self, history: [Handover]) -> Bool {
  @withdrawal is none and not @was_needless(history) and @settling_turn(history) is none
}

// Returns the rewards that have been won, oldest first.
pub fn wins(rewards: [Reward], history: [Handover]) -> List<Win> {
  if rewards.is_empty() { return [] }
  changes = credit.changes(history)
  var won = List<Win>()
  for index, reward in rewards {
    turn = reward.settling_turn(history) else continue
    student = history[turn].student
    if not is_barred(student, reward.check, turn, history, changes) {
      won.push(Win { number: index + 1, check: reward.check, amount: reward.amount, student })
    }
  }

  won
}

// `offers` has each check's open reward, if it has one. This hides those that the student couldn't
// win in the next turn.
pub fn without_barred(
  take offers: List<Amount?>,
  student: Str,
  history: [Handover],
) -> List<Amount?> {
  if offers.all(offer => offer is none) { return offers }
  changes = credit.changes(history)
  List.filled_by(offers.size, index => {
    amount = try offers[index]
    if is_barred(student, index + 1, history.size, history, changes) { none } else { amount }
  })
}

// Whether the student can't win a reward on the check in that turn, which may be the next one.
// `changes` is passed in because it's slow to work out for every reward.
fn is_barred(
  student: Str,
  check: CheckNumber,
  turn: Int,
  history: [Handover],
  changes: [Changes],
) -> Bool {
  var has_had_a_turn = false
  for at, handover in history {
    if at > turn { break }
    if handover.student == student {
      if not changes[at].broken.is_empty() { return true }
      has_had_a_turn = true
    }

    if has_had_a_turn and at < turn and handover.reopening is some(reopening) {
      if reopening.failing.has(check) { return true }
    }
  }

  false
}
